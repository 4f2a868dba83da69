// What has just been typed can settle a press that would otherwise be ambiguous.

import ./gesture { Stroke }
import ./keymap { Binding, Effect, Meaning, Timing }
import ./keys { KeyCode, is_text, makes_shortcuts }

// A real press, and what it turned out to mean. Of a chord, it's the last key's.
pub data Previous { stroke: Stroke, typed_text: Bool, was_tap: Bool }

// How a press follows on from the one just before it.
pub data Context { is_in_run: Bool = false, is_repeat: Bool = false }

// Whether an effect types text while these virtual keys are down.
pub fn types_text(effect: Effect, down: [KeyCode]) -> Bool {
  effect.main_key() is some(key)
    and is_text(key)
    and not (effect is :combination(both) and makes_shortcuts(both.modifier))
    and not down.any(makes_shortcuts)
}

// Whether this is a tap that the next press can repeat.
pub fn is_tap(meaning: Meaning) -> Bool {
  meaning.key_count == 1 and meaning.trigger == :pressed and meaning.effect.types_a_key()
}

pub fn context_of(stroke: Stroke, previous: Previous?, timing: Timing) -> Context {
  before = previous else return Context {}
  Context {
    is_in_run: before.typed_text
      and is_within(stroke.press.time - before.stroke.press.time, timing.typing_time),
    is_repeat: before.was_tap
      and before.stroke.key == stroke.key
      and before.stroke.release is some(up)
      and is_within(stroke.press.time - up.time, timing.repeat_time),
  }
}

// A limit of zero turns its rule off, even for a time that has gone backward.
fn is_within(gap: Duration, limit: Duration) -> Bool { limit > 0s and gap < limit }

// Whether the press is kept from starting this binding.
pub fn Context.passes_over(self, binding: Binding) -> Bool {
  if @is_repeat and binding.trigger == :held and binding.keys.size == 1 { return true }

  @is_in_run
    and not binding.works_while_typing
    and (binding.trigger == :held or binding.keys.size > 1)
}

// With both times at zero, every binding gets its turn, whatever came before and whatever is
// marked.
pub proof fn zero_times_pass_over_nothing(
  stroke: Stroke,
  previous: Previous?,
  timing: Timing,
  binding: Binding,
) {
  claim if timing.typing_time == 0s and timing.repeat_time == 0s {
    not context_of(stroke, previous, timing).passes_over(binding)
  }
}
