// What the caller has told a resolver, for claims to talk about. None of this is kept at run time.

import ./gesture { Stamp, Stroke }
import ./keys { KeyCode }

// `tick` only says what time it is.
pub type Action = tick | press(KeyCode) | release(KeyCode) | release_all
pub data Input { action: Action, time: Moment }

pub spec fn Action.lifts(self, key: KeyCode) -> Bool {
  self == :release(key) or self == :release_all
}

// Whether `key` doesn't come up at input `from`, or at any later one that's before `to`.
pub spec fn stays_down(inputs: [Input], key: KeyCode, from: Int, to: Int) -> Bool {
  0 <= from <= to <= inputs.size and every at in from..to { not inputs[at].action.lifts(key) }
}

spec fn is_stamped(inputs: [Input], stamp: Stamp) -> Bool {
  stamp.order < inputs.size and inputs[stamp.order].time == stamp.time
}

// Whether a stroke has the place and the time of a real press, and of that key's next release.
pub spec fn is_recorded(inputs: [Input], stroke: Stroke) -> Bool {
  is_stamped(inputs, stroke.press)
    and inputs[stroke.press.order].action == :press(stroke.key)
    and if stroke.release is some(up) {
      is_stamped(inputs, up)
        and inputs[up.order].action.lifts(stroke.key)
        and stays_down(inputs, stroke.key, stroke.press.order, up.order)
    } else {
      stays_down(inputs, stroke.key, stroke.press.order, inputs.size)
    }
}

// Whether these are the strokes of every press from the first of them on, in order.
pub spec fn are_latest(inputs: [Input], strokes: [Stroke]) -> Bool {
  (every stroke in strokes { is_recorded(inputs, stroke) })
    and (every i in 0..strokes.size {
      every j in i + 1..strokes.size { strokes[i].press.order < strokes[j].press.order }
    })
    and (strokes.is_empty() or every at in strokes[0].press.order..inputs.size {
      if inputs[at].action is :press(_) {
        any stroke in strokes { stroke.press.order == at }
      }
    })
}

// Whether keys were pressed between `from` and `to`, and all came up before `to`.
spec fn has_whole_strokes(inputs: [Input], from: Int, to: Int) -> Bool {
  0 <= from < to <= inputs.size
    and (any at in from + 1..to { inputs[at].action is :press(_) })
    and every at in from + 1..to {
      if inputs[at].action is :press(key) { not stays_down(inputs, key, at, to) }
    }
}

// Whether the input at `press` began a deliberate hold. Its key was still down when the caller said
// that the tap time had passed, or it was let go after every key that was pressed under it.
pub spec fn is_held(inputs: [Input], press: Int, tap_time: Duration) -> Bool {
  0 <= press < inputs.size
    and inputs[press].action is :press(key)
    and any end in press + 1..inputs.size {
      stays_down(inputs, key, press, end)
        and (inputs[end].time - inputs[press].time >= tap_time
          or (inputs[end].action.lifts(key) and has_whole_strokes(inputs, press, end)))
    }
}

// Whether the key that was pressed at `first` came up at `up`, within the tap time, while the one
// that was pressed at `second` was still down.
pub spec fn is_roll(inputs: [Input], first: Int, second: Int, up: Int, tap_time: Duration) -> Bool {
  0 <= first < second < up < inputs.size
    and inputs[first].action is :press(key)
    and inputs[second].action is :press(next)
    and inputs[up].action.lifts(key)
    and stays_down(inputs, key, first, up)
    and stays_down(inputs, next, second, up)
    and every at in first..=up { inputs[at].time - inputs[first].time < tap_time }
}

// **Rolls are typing,** whatever else is pressed before, among or after their keys.
pub proof fn a_roll_is_not_held(
  inputs: [Input],
  first: Int,
  second: Int,
  up: Int,
  tap_time: Duration,
) {
  claim if is_roll(inputs, first, second, up, tap_time) { not is_held(inputs, first, tap_time) }
}

pub proof fn a_hold_is_final(inputs: [Input], next: Input, press: Int, tap_time: Duration) {
  claim if is_held(inputs, press, tap_time) { is_held(inputs + [next], press, tap_time) }
}

pub proof fn a_deliberate_stroke_is_held(
  inputs: [Input],
  strokes: [Stroke],
  tap_time: Duration,
  now: Moment,
) {
  require are_latest(inputs, strokes) and not strokes.is_empty()
  require not inputs.is_empty() and inputs[inputs.size - 1].time == now and tap_time > 0s
  require gesture.is_deliberate(strokes, tap_time, now)

  claim is_held(inputs, strokes[0].press.order, tap_time)
}
