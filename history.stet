// What the caller has told a resolver, for claims to talk about. None of this is kept at run time.

import ./gesture { Stamp, Stroke }
import ./keys { KeyCode }

// `tick` only says what time it is.
pub type Action = tick | press(KeyCode) | release(KeyCode) | release_all
pub data Input { action: Action, time: Moment }

pub spec fn Action.lifts(self, key: KeyCode) -> Bool {
  self == :release(key) or self == :release_all
}

// Whether `key` doesn't come up at input `from`, or at any later one that's before `to`.
pub spec fn stays_down(inputs: [Input], key: KeyCode, from: Int, to: Int) -> Bool {
  0 <= from <= to <= inputs.size and every at in from..to { not inputs[at].action.lifts(key) }
}

spec fn is_stamped(inputs: [Input], stamp: Stamp) -> Bool {
  stamp.order < inputs.size and inputs[stamp.order].time == stamp.time
}

// Whether a stroke has the place and the time of a real press, and of that key's next release.
pub spec fn is_recorded(inputs: [Input], stroke: Stroke) -> Bool {
  is_stamped(inputs, stroke.press)
    and inputs[stroke.press.order].action == :press(stroke.key)
    and if stroke.release is some(up) {
      is_stamped(inputs, up)
        and inputs[up.order].action.lifts(stroke.key)
        and stays_down(inputs, stroke.key, stroke.press.order, up.order)
    } else {
      stays_down(inputs, stroke.key, stroke.press.order, inputs.size)
    }
}

// Whether these are the strokes of every press from the first of them on, in order.
pub spec fn are_latest(inputs: [Input], strokes: [Stroke]) -> Bool {
  (every stroke in strokes { is_recorded(inputs, stroke) })
    and (every i in 0..strokes.size {
      every j in i + 1..strokes.size { strokes[i].press.order < strokes[j].press.order }
    })
    and (strokes.is_empty() or every at in strokes[0].press.order..inputs.size {
      if inputs[at].action is :press(_) {
        any stroke in strokes { stroke.press.order == at }
      }
    })
}
