// Tells what the typist meant, from the timing and the release order of their keys.

import ./keymap { Binding, Keymap, Layer, Timing }
import ./keys { KeyCode }
import ./typing { Context }

// When an event happened. `order` counts the inputs, since several may have the same time.
pub data Stamp { order: Size, time: Moment }

// One press of a real key, with its release if that has come.
pub data Stroke {
  key: KeyCode,
  press: Stamp,
  release: Stamp? = none,

  // Whether the release was made by a loss, and not by the typist.
  is_lost: Bool = false,
}

// `bound` has an index into the keymap's bindings. That binding takes a stroke for each of its
// keys.
pub type Decision = bound(Size) | unbound | wait_until(Moment)

type Verdict = yes | no | unknown_until(Moment)

// Whether a stroke came up within the tap time, while a key that was pressed after it was still
// down.
pub spec fn is_rolled(strokes: [Stroke], at: Int, tap_time: Duration) -> Bool {
  stroke = strokes.get(at) else return false
  up = stroke.release else return false
  up.time - stroke.press.time < tap_time and any next in strokes[at + 1..] {
    next.press.order < up.order
      and (next.release is none or (next.release is some(end) and end.order >= up.order))
  }
}

// Whether the first stroke has been down for the tap time, or was let go after every key that was
// pressed under it.
pub spec fn is_deliberate(strokes: [Stroke], tap_time: Duration, now: Moment) -> Bool {
  first = strokes.first() else return false
  if first.release is some(up) {
    up.time - first.press.time >= tap_time
      or (not first.is_lost
        and (any inner in strokes[1..] { inner.press.order < up.order })
        and every inner in strokes[1..] {
          inner.press.order > up.order or (inner.release is some(end) and end.order < up.order)
        })
  } else {
    now - first.press.time >= tap_time or any other in strokes {
      other.release is some(up) and up.time - first.press.time >= tap_time
    }
  }
}

// A binding's verdict on the first stroke, which is no unless it has that key, its layer is on and
// it isn't passed over.
spec fn verdict_of(
  keymap: Keymap,
  index: Int,
  layers: [Layer],
  context: Context,
  strokes: [Stroke],
  now: Moment,
) -> Verdict {
  binding = keymap.bindings.get(index) else return :no
  first = strokes.first() else return :no
  if not binding.keys.has(first.key) or not (binding.layer == 0 or layers.has(binding.layer)) {
    return :no
  }

  if context.passes_over(binding) { return :no }
  judge(binding, keymap.timing, strokes, now)
}

// Decides what the first stroke means. A binding only gets its turn once all those that take
// precedence have been ruled out.
pub fn decide(
  keymap: Keymap,
  layers: [Layer],
  context: Context,
  strokes: [Stroke],
  now: Moment,
) -> Decision {
  require not strokes.is_empty()

  // Every call runs this again while a key is held back, so even a short list is costly here.
  claim never allocates

  claim if result is :bound(index) {
    index < keymap.bindings.size
      and keymap.bindings[index].keys.size <= strokes.size
      and every stroke in strokes[..keymap.bindings[index].keys.size] {
        keymap.bindings[index].keys.has(stroke.key)
      }
  }

  // A chord's keys were all down at once.
  claim if result is :bound(index) and keymap.bindings.get(index) is some(binding) {
    every stroke in strokes[..binding.keys.size] {
      if stroke.release is some(up) and binding.keys.size > 1 {
        up.order >= strokes[binding.keys.size - 1].press.order
      }
    }
  }

  // **Rolls are typing.** A rolled stroke is never part of a hold. It's only a modifier or a
  // combination if the keymap makes that key a plain one, like a real Shift.
  claim if result is :bound(index) and keymap.bindings.get(index) is some(binding) {
    every at in 0..binding.keys.size {
      if is_rolled(strokes, at, keymap.timing.tap_time) {
        binding.trigger == :pressed
          and (binding.keys.size == 1 or not binding.effect.has_modifier())
      }
    }
  }

  // A binding needs its layer, and one that's held needs a deliberate hold.
  claim if result is :bound(index) and keymap.bindings.get(index) is some(binding) {
    (binding.layer == 0 or layers.has(binding.layer))
      and (binding.trigger == :pressed or is_deliberate(strokes, keymap.timing.tap_time, now))
  }

  // **No endless wait.** A deadline is in the future, but within the tap time or the chord time of
  // a press.
  claim if result is :wait_until(deadline) {
    deadline >= now + 1us and any stroke in strokes {
      deadline - stroke.press.time <= max(keymap.timing.tap_time, keymap.timing.chord_time)
    }
  }

  // **Letters stay letters.** In a run, only a marked binding can be a hold or a chord, or keep a
  // key waiting. A repeat is never a hold of that key alone.
  claim if result is :bound(index) and keymap.bindings.get(index) is some(binding) {
    if context.is_in_run and not binding.works_while_typing {
      binding.keys.size == 1 and binding.trigger == :pressed
    }
  }

  claim if result is :bound(index) and keymap.bindings.get(index) is some(binding) {
    if context.is_repeat and binding.keys.size == 1 { binding.trigger == :pressed }
  }

  claim if context.is_in_run and result is :wait_until(_) { keymap.marks(strokes[0].key) }

  // Nothing is ambiguous once every key is up.
  claim if result is :wait_until(_) { strokes.any(stroke => stroke.release is none) }

  // The first binding that isn't ruled out gives the answer.
  claim if result is :unbound {
    every index in 0..keymap.bindings.size {
      verdict_of(keymap, index, layers, context, strokes, now) == :no
    }
  } else {
    any index in 0..keymap.bindings.size {
      (every earlier in 0..index {
        verdict_of(keymap, earlier, layers, context, strokes, now) == :no
      })
        and match verdict_of(keymap, index, layers, context, strokes, now) {
          :yes => result is :bound(chosen) and chosen == index
          :unknown_until(deadline) => result == :wait_until(deadline)
          :no => false
        }
    }
  }

  for index, binding in keymap.bindings {
    invariant every earlier in 0..index {
      verdict_of(keymap, earlier, layers, context, strokes, now) == :no
    }

    if not binding.keys.has(strokes[0].key) { continue }
    if binding.layer != 0 and not layers.has(binding.layer) { continue }
    if context.passes_over(binding) { continue }

    match judge(binding, keymap.timing, strokes, now) {
      :yes => return :bound(index)
      :unknown_until(deadline) => return :wait_until(deadline)
      :no => {}
    }
  }

  :unbound
}

// **A late timer changes nothing.** Looking again gives the same answer, except that a wait is over
// at its deadline. So waking early can't hurry a decision, and waking late can't change one.
pub proof fn time_only_ends_waits(
  keymap: Keymap,
  layers: [Layer],
  context: Context,
  strokes: [Stroke],
  now: Moment,
  later: Moment,
) {
  require not strokes.is_empty() and now <= later

  spec answer = decide(keymap, layers, context, strokes, now)
  claim (answer is :wait_until(deadline) and deadline <= later)
    or decide(keymap, layers, context, strokes, later) == answer

  prove every index in 0..keymap.bindings.size {
    (verdict_of(keymap, index, layers, context, strokes, now) is :unknown_until(deadline)
        and deadline <= later)
      or verdict_of(keymap, index, layers, context, strokes, later)
        == verdict_of(keymap, index, layers, context, strokes, now)
  }
}

fn judge(binding: Binding, timing: Timing, strokes: [Stroke], now: Moment) -> Verdict {
  require not strokes.is_empty()

  if binding.keys.size > 1 { return judge_chord(binding, timing, strokes, now) }

  match binding.trigger {
    :pressed => :yes
    :held if wraps(strokes[0], strokes[1..]) => :yes
    :held => stay_down(strokes[..1], timing.tap_time, now)
  }
}

// A chord's keys go down within the chord time, in any order but with no other key among them, and
// then stay down together. Fast typing can do the first, but lets go of its first key too soon.
fn judge_chord(chord: Binding, timing: Timing, strokes: [Stroke], now: Moment) -> Verdict {
  require not strokes.is_empty() and not chord.keys.is_empty()

  start = strokes[0].press.time
  members = strokes.first_items(chord.keys.size)
  if members.any(member => not chord.keys.has(member.key)) { return :no }
  if members.any(member => member.press.time - start >= timing.chord_time) { return :no }

  if members.size < chord.keys.size {
    may_complete = now - start < timing.chord_time and members.all(member => member.release is none)
    return if may_complete { :unknown_until(start + timing.chord_time) } else { :no }
  }

  match chord.trigger {
    :pressed => stay_down(members, timing.chord_time, now)
    :held => stay_down(members, timing.tap_time, now)
  }
}

// Whether other keys were pressed during a stroke, and all came up before it did. If any is still
// down then, the typist is rolling from one letter to the next. A stroke that a loss ended might
// have gone on to do that.
fn wraps(stroke: Stroke, later: [Stroke]) -> Bool {
  end = stroke.release else return false
  not stroke.is_lost
    and later.any(other => other.press.order < end.order)
    and later.all(other => other.press.order > end.order or other.is_up_before(end))
}

fn Stroke.is_up_before(self, event: Stamp) -> Bool {
  @release is some(release) and release.order < event.order
}

// Whether the strokes are all down together for `duration`. The caller's times may go backward, so
// the last press needn't be the latest.
fn stay_down(strokes: [Stroke], duration: Duration, now: Moment) -> Verdict {
  require not strokes.is_empty()

  claim if result is :yes {
    every stroke in strokes {
      if stroke.release is some(up) { up.time - stroke.press.time >= duration }
    }
  }

  last_press = strokes[strokes.size - 1].press
  if strokes.any(stroke => stroke.is_up_before(last_press)) { return :no }

  latest = strokes.max_by(stroke => stroke.press.time) else never
  start = latest.press.time
  if strokes.any(stroke => stroke.release is some(up) and up.time - start < duration) { return :no }
  if strokes.any(stroke => stroke.release is not none) { return :yes }
  if now - start < duration { :unknown_until(start + duration) } else { :yes }
}
