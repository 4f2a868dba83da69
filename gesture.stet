// Tells what the typist meant, from the timing and the release order of their keys.

import ./keymap { Binding, Keymap, Layer, Timing }
import ./keys { KeyCode }

// When an event happened. `order` counts the events, since several may have the same time.
pub data Stamp { order: Size, time: Moment }

// One press of a real key, with its release if that has come.
pub data Stroke { key: KeyCode, press: Stamp, release: Stamp? = none }

// `bound` has an index into the keymap's bindings. That binding takes a stroke for each of its
// keys.
pub type Decision = bound(Size) | unbound | wait_until(Moment)

type Verdict = yes | no | unknown_until(Moment)

// Decides what the first stroke means. A binding only gets its turn once all those that take
// precedence have been ruled out.
pub fn decide(keymap: Keymap, layers: [Layer], strokes: [Stroke], now: Moment) -> Decision {
  require not strokes.is_empty()

  claim if result is :bound(index) {
    index < keymap.bindings.size and keymap.bindings[index].keys.size <= strokes.size
  }

  // Nothing is ambiguous once every key is up.
  claim if result is :wait_until(_) { strokes.any(stroke => stroke.release is none) }

  for index, binding in keymap.bindings {
    if not binding.keys.has(strokes[0].key) { continue }
    if binding.layer != 0 and not layers.has(binding.layer) { continue }

    match judge(binding, keymap.timing, strokes, now) {
      :yes => return :bound(index)
      :unknown_until(deadline) => return :wait_until(deadline)
      :no => {}
    }
  }

  :unbound
}

fn judge(binding: Binding, timing: Timing, strokes: [Stroke], now: Moment) -> Verdict {
  require not strokes.is_empty()

  if binding.keys.size > 1 { return judge_chord(binding, timing, strokes, now) }

  match binding.trigger {
    :pressed => :yes
    :held if wraps(strokes[0], strokes[1..]) => :yes
    :held => stay_down(strokes[..1], timing.tap_time, now)
  }
}

// A chord's keys go down within the chord time, in any order but with no other key among them, and
// then stay down together. Fast typing can do the first, but lets go of its first key too soon.
fn judge_chord(chord: Binding, timing: Timing, strokes: [Stroke], now: Moment) -> Verdict {
  require not strokes.is_empty() and not chord.keys.is_empty()

  start = strokes[0].press.time
  members = strokes.first_items(chord.keys.size)
  if members.any(member => not chord.keys.has(member.key)) { return :no }
  if members.any(member => member.press.time - start >= timing.chord_time) { return :no }

  if members.size < chord.keys.size {
    may_complete = now - start < timing.chord_time and members.all(member => member.release is none)
    return if may_complete { :unknown_until(start + timing.chord_time) } else { :no }
  }

  match chord.trigger {
    :pressed => stay_down(members, timing.chord_time, now)
    :held => stay_down(members, timing.tap_time, now)
  }
}

// Whether other keys were pressed during a stroke, and all came up before it did. If any is still
// down then, the typist is rolling from one letter to the next.
fn wraps(stroke: Stroke, later: [Stroke]) -> Bool {
  end = stroke.release else return false
  later.any(other => other.press.order < end.order)
    and later.all(other => other.press.order > end.order or other.is_up_before(end))
}

fn Stroke.is_up_before(self, event: Stamp) -> Bool {
  @release is some(release) and release.order < event.order
}

// Whether the strokes are all down together for `duration`, from when the last was pressed.
fn stay_down(strokes: [Stroke], duration: Duration, now: Moment) -> Verdict {
  require not strokes.is_empty()

  start = strokes[strokes.size - 1].press
  if strokes.any(stroke => stroke.is_up_within(duration, start)) { return :no }
  if strokes.any(stroke => stroke.release is not none) { return :yes }
  if now - start.time < duration { :unknown_until(start.time + duration) } else { :yes }
}

// The order is tested as well as the time, since the caller's times may go backward.
fn Stroke.is_up_within(self, duration: Duration, start: Stamp) -> Bool {
  @is_up_before(start) or (@release is some(release) and release.time - start.time < duration)
}
