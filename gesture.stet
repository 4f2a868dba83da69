// Tells what the typist meant, from the timing and the release order of their keys.

import ./keymap { Binding, Keymap, Layer, Timing }
import ./keys { KeyCode }

// When an event happened. `order` counts the events, since several may have the same time.
pub data Stamp { order: Size, time: Moment }

// One press of a real key, with its release if that has come.
pub data Stroke { key: KeyCode, press: Stamp, release: Stamp? = none }

// `bound` has an index into the keymap's bindings.
pub type Decision = bound(Size) | unbound | wait_until(Moment)

type Verdict = yes | no | unknown_until(Moment)

// Decides what the first stroke means. A binding only gets its turn once all those that take
// precedence have been ruled out.
pub fn decide(keymap: Keymap, layers: [Layer], strokes: [Stroke], now: Moment) -> Decision {
  require not strokes.is_empty()

  for index, binding in keymap.bindings {
    if binding.key != strokes[0].key { continue }
    if binding.layer != 0 and not layers.has(binding.layer) { continue }

    match judge(binding, keymap.timing, strokes, now) {
      :yes => return :bound(index)
      :unknown_until(deadline) => return :wait_until(deadline)
      :no => {}
    }
  }

  :unbound
}

fn judge(binding: Binding, timing: Timing, strokes: [Stroke], now: Moment) -> Verdict {
  require not strokes.is_empty()

  match binding.trigger {
    :pressed => :yes
    :held if wraps(strokes[0], strokes[1..]) => :yes
    :held => stays_down(strokes[0], timing.tap_time, now)
  }
}

// Whether other keys were pressed during a stroke, and all came up before it did. If any is still
// down then, the typist is rolling from one letter to the next.
fn wraps(stroke: Stroke, later: [Stroke]) -> Bool {
  end = stroke.release else return false
  later.any(other => other.press.order < end.order)
    and later.all(other => other.press.order > end.order or other.is_up_before(end))
}

fn Stroke.is_up_before(self, event: Stamp) -> Bool {
  @release is some(release) and release.order < event.order
}

fn stays_down(stroke: Stroke, duration: Duration, now: Moment) -> Verdict {
  start = stroke.press.time
  if stroke.release is some(end) {
    return if end.time - start < duration { :no } else { :yes }
  }

  if now - start < duration { :unknown_until(start + duration) } else { :yes }
}
