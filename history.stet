// What the caller has told a resolver, for claims to talk about. None of this is kept at run time.

import ./gesture { Stamp, Stroke }
import ./keymap { Combination, Effect, Keymap, leads_to_modifier }
import ./keys { KeyCode, KeyEvent, is_modifier, is_shift, is_text }
import ./typing
import ./virtual_keyboard { VirtualKeyboard, is_down_after, is_part_of }

// `tick` only says what time it is. A press of a key that's already down counts as one. `loss` is
// a call of `release_all`.
pub type Action = tick | press(KeyCode) | release(KeyCode) | loss
pub data Input { action: Action, time: Moment }

// A call that brings a key event looks at the time both before and after it.
pub spec fn between_ticks(action: Action, time: Moment) -> [Input] {
  [Input { action: :tick, time }, Input { action, time }, Input { action: :tick, time }]
}

pub spec fn Action.lifts(self, key: KeyCode) -> Bool { self == :release(key) or self == :loss }

// Whether `key` doesn't come up at input `from`, or at any later one that's before `to`.
pub spec fn stays_down(inputs: [Input], key: KeyCode, from: Int, to: Int) -> Bool {
  0 <= from <= to <= inputs.size and every at in from..to { not inputs[at].action.lifts(key) }
}

spec fn is_stamped(inputs: [Input], stamp: Stamp) -> Bool {
  stamp.order < inputs.size and inputs[stamp.order].time == stamp.time
}

// Whether a stroke has the place and the time of a real press, and of that key's next release.
pub spec fn is_recorded(inputs: [Input], stroke: Stroke) -> Bool {
  is_stamped(inputs, stroke.press)
    and inputs[stroke.press.order].action == :press(stroke.key)
    and if stroke.release is some(up) {
      is_stamped(inputs, up)
        and inputs[up.order].action == if stroke.is_lost { :loss } else { :release(stroke.key) }
        and stays_down(inputs, stroke.key, stroke.press.order, up.order)
    } else {
      not stroke.is_lost and stays_down(inputs, stroke.key, stroke.press.order, inputs.size)
    }
}

// Whether these are the strokes of every press from the first of them on, in order.
pub spec fn are_latest(inputs: [Input], strokes: [Stroke]) -> Bool {
  (every stroke in strokes { is_recorded(inputs, stroke) })
    and (every i in 0..strokes.size {
      every j in i + 1..strokes.size { strokes[i].press.order < strokes[j].press.order }
    })
    and (strokes.is_empty() or every at in strokes[0].press.order..inputs.size {
      if inputs[at].action is :press(_) {
        any stroke in strokes { stroke.press.order == at }
      }
    })
}

// Whether keys were pressed between `from` and `to`, and all came up before `to`.
spec fn has_whole_strokes(inputs: [Input], from: Int, to: Int) -> Bool {
  0 <= from < to <= inputs.size
    and (any at in from + 1..to { inputs[at].action is :press(_) })
    and every at in from + 1..to {
      if inputs[at].action is :press(key) { not stays_down(inputs, key, at, to) }
    }
}

// Whether the input at `press` began a deliberate hold. Its key was still down when the caller said
// that the tap time had passed, or the typist let it go after every key that was pressed under it.
// A loss doesn't count as that, since it says nothing about the order that they meant.
pub spec fn is_held(inputs: [Input], press: Int, tap_time: Duration) -> Bool {
  0 <= press < inputs.size
    and inputs[press].action is :press(key)
    and any end in press + 1..inputs.size {
      stays_down(inputs, key, press, end)
        and (inputs[end].time - inputs[press].time >= tap_time
          or (inputs[end].action == :release(key) and has_whole_strokes(inputs, press, end)))
    }
}

// Whether the key that was pressed at `first` came up at `up`, within the tap time, while the one
// that was pressed at `second` was still down.
pub spec fn is_roll(inputs: [Input], first: Int, second: Int, up: Int, tap_time: Duration) -> Bool {
  0 <= first < second < up < inputs.size
    and inputs[first].action is :press(key)
    and inputs[second].action is :press(next)
    and inputs[up].action.lifts(key)
    and stays_down(inputs, key, first, up)
    and stays_down(inputs, next, second, up)
    and every at in first..=up { inputs[at].time - inputs[first].time < tap_time }
}

// Whether the input at `press` is a press whose key is still down when the one at `at` comes.
pub spec fn is_down_at(inputs: [Input], press: Int, at: Int) -> Bool {
  0 <= press < at <= inputs.size
    and inputs[press].action is :press(key)
    and stays_down(inputs, key, press, at)
}

// Whether the press at `press` may have this effect: as its own key unless the keymap replaces
// that, or by a binding whose layer an earlier key is holding. A binding that's held needs a
// deliberate hold. So does any other that's a modifier or a combination, unless the keymap makes
// that one key a plain one, like a real Shift.
pub spec fn may_mean(keymap: Keymap, inputs: [Input], press: Int, effect: Effect) -> Bool {
  decreases press

  if not 0 <= press < inputs.size { return false }
  :press(key) = inputs[press].action else return false
  (effect == :key(key) and not keymap.replaces(key)) or any binding in keymap.bindings {
    binding.effect == effect
      and binding.keys.has(key)
      and (is_held(inputs, press, keymap.timing.tap_time)
        or (binding.trigger == :pressed and (binding.keys.size == 1 or not effect.has_modifier())))
      and (binding.layer == 0 or any earlier in 0..press {
        is_down_at(inputs, earlier, press)
          and may_mean(keymap, inputs, earlier, :layer(binding.layer))
      })
  }
}

// Whether the typist plainly asked for this effect, since no roll could have reached it. Its key
// was deliberately held, or has the effect by itself, in layer 0 or a layer that was plainly asked
// for.
pub spec fn is_asked_for(keymap: Keymap, inputs: [Input], press: Int, effect: Effect) -> Bool {
  decreases press

  if not 0 <= press < inputs.size { return false }
  :press(key) = inputs[press].action else return false
  effect == :key(key)
    or is_held(inputs, press, keymap.timing.tap_time)
    or any binding in keymap.bindings {
      binding.effect == effect
        and binding.keys == [key]
        and binding.trigger == :pressed
        and (binding.layer == 0 or any earlier in 0..press {
          is_down_at(inputs, earlier, press)
            and may_mean(keymap, inputs, earlier, :layer(binding.layer))
            and is_asked_for(keymap, inputs, earlier, :layer(binding.layer))
        })
    }
}

// Whether the press at `press` may put this modifier on later keys. It may if it means just that,
// but a combination has to be deliberately held, and so not rolled.
pub spec fn may_lend(keymap: Keymap, inputs: [Input], press: Int, modifier: KeyCode) -> Bool {
  may_mean(keymap, inputs, press, :key(modifier))
    or (is_held(inputs, press, keymap.timing.tap_time) and any effect: Effect {
      effect.holds(modifier) and may_mean(keymap, inputs, press, effect)
    })
}

// Whether each modifier among these keys is the effect's own, or is lent to the press at `press`.
pub spec fn are_lent(
  keymap: Keymap,
  inputs: [Input],
  press: Int,
  effect: Effect,
  down: [KeyCode],
) -> Bool {
  every modifier: KeyCode {
    if is_modifier(modifier) and down.has(modifier) and not effect.holds(modifier) {
      any earlier in 0..press {
        is_down_at(inputs, earlier, press) and may_lend(keymap, inputs, earlier, modifier)
      }
    }
  }
}

// Whether the press at `press` may type `key` after these events. If that's by a combination, they
// have to leave its modifier down. Any other that they leave down has to be lent by an earlier key,
// which was still down when this one was pressed.
pub spec fn may_type(
  keymap: Keymap,
  inputs: [Input],
  press: Int,
  events: [KeyEvent],
  key: KeyCode,
) -> Bool {
  opaque
  any effect: Effect {
    effect.holds(key)
      and may_mean(keymap, inputs, press, effect)
      and (if effect is :combination(both) and key == both.key {
        is_down_after(events, both.modifier) == true
      })
      and every modifier: KeyCode {
        if is_modifier(modifier) and is_down_after(events, modifier) == true {
          (effect.holds(modifier) and modifier != key) or any earlier in 0..press {
            is_down_at(inputs, earlier, press) and may_lend(keymap, inputs, earlier, modifier)
          }
        }
      }
  }
}

// Whether each press among the events is one that its cause may type. `causes` leads from an index
// into the events to one into the inputs.
pub spec fn is_explained(
  keymap: Keymap,
  inputs: [Input],
  events: [KeyEvent],
  causes: [Size],
) -> Bool {
  causes.size <= events.size and every at, event in events {
    if event.motion == :press {
      causes.get(at) is some(press) and may_type(keymap, inputs, press, events[..at], event.key)
    }
  }
}

// Whether these events leave no modifier down for `key` but Shift, or one that the press at `press`
// may mean along with that key, as a combination.
pub spec fn is_no_stray_shortcut(
  keymap: Keymap,
  inputs: [Input],
  press: Int,
  events: [KeyEvent],
  key: KeyCode,
) -> Bool {
  opaque
  every modifier: KeyCode {
    if is_modifier(modifier)
        and not is_shift(modifier)
        and is_down_after(events, modifier) == true {
      may_mean(keymap, inputs, press, :combination(Combination { modifier, key }))
    }
  }
}

// The same, of each press among the events from index `from` on.
pub spec fn has_no_stray_shortcuts(
  keymap: Keymap,
  inputs: [Input],
  events: [KeyEvent],
  causes: [Size],
  from: Int,
) -> Bool {
  opaque
  every at, event in events {
    if at >= from and event.motion == :press {
      causes.get(at) is some(press)
        and is_no_stray_shortcut(keymap, inputs, press, events[..at], event.key)
    }
  }
}

// Whether an effect types a text key, and neither it nor these events put a modifier on that but
// Shift.
pub spec fn is_text_after(events: [KeyEvent], effect: Effect) -> Bool {
  effect.main_key() is some(key) and is_text(key) and every modifier: KeyCode {
    if is_modifier(modifier)
        and (effect.holds(modifier) or is_down_after(events, modifier) == true) {
      is_shift(modifier)
    }
  }
}

// Whether no loss comes between these two inputs.
pub spec fn is_unbroken(inputs: [Input], from: Int, to: Int) -> Bool {
  0 <= from < to <= inputs.size and every at in from..to { inputs[at].action != :loss }
}

// Whether the press at `press` is in a run, given that the one just before it, at `text`, typed
// text.
pub spec fn is_in_run(inputs: [Input], text: Int, press: Int, typing_time: Duration) -> Bool {
  is_unbroken(inputs, text, press)
    and press < inputs.size
    and typing_time > 0s
    and inputs[press].time - inputs[text].time < typing_time
}

// **Rolls are typing,** whatever else is pressed before, among or after their keys.
pub proof fn a_roll_is_not_held(
  inputs: [Input],
  first: Int,
  second: Int,
  up: Int,
  tap_time: Duration,
) {
  claim if is_roll(inputs, first, second, up, tap_time) { not is_held(inputs, first, tap_time) }
}

// **Rolls are typing,** even from a combination. A rolled key only puts a modifier on later keys if
// it's that modifier alone, like a real Shift.
pub proof fn a_rolled_combination_lends_nothing(
  keymap: Keymap,
  inputs: [Input],
  first: Int,
  second: Int,
  up: Int,
  modifier: KeyCode,
) {
  require is_roll(inputs, first, second, up, keymap.timing.tap_time)

  claim may_lend(keymap, inputs, first, modifier) == may_mean(keymap, inputs, first, :key(modifier))
}

// **Rolls are typing,** even where they turn layers on.
pub proof fn a_modifier_is_asked_for(keymap: Keymap, inputs: [Input], press: Int, effect: Effect) {
  claim if effect.has_modifier() and may_mean(keymap, inputs, press, effect) {
    is_asked_for(keymap, inputs, press, effect)
  }

  the_way_to_a_modifier_is_asked_for(keymap, inputs, press, effect)
}

proof fn the_way_to_a_modifier_is_asked_for(
  keymap: Keymap,
  inputs: [Input],
  press: Int,
  effect: Effect,
) {
  claim if leads_to_modifier(effect, keymap.modifier_layers)
      and may_mean(keymap, inputs, press, effect) {
    is_asked_for(keymap, inputs, press, effect)
  }

  decreases press

  prove every earlier in 0..press {
    every layer: u8 {
      if keymap.modifier_layers.has(layer) and may_mean(keymap, inputs, earlier, :layer(layer)) {
        is_asked_for(keymap, inputs, earlier, :layer(layer))
      }
    }
  } by {
    the_way_to_a_modifier_is_asked_for(keymap, inputs, earlier, :layer(layer))
  }
}

// A later input doesn't take back what an earlier press may mean.
pub proof fn a_meaning_is_final(
  keymap: Keymap,
  inputs: [Input],
  next: Input,
  press: Int,
  effect: Effect,
) {
  about may_mean(keymap, inputs + [next], press, effect)
  claim if may_mean(keymap, inputs, press, effect) {
    may_mean(keymap, inputs + [next], press, effect)
  }

  decreases press

  prove every earlier in 0..press {
    every layer: u8 {
      if may_mean(keymap, inputs, earlier, :layer(layer)) {
        may_mean(keymap, inputs + [next], earlier, :layer(layer))
      }
    }
  } by {
    a_meaning_is_final(keymap, inputs, next, earlier, :layer(layer))
  }
}

pub proof fn an_explanation_is_final(
  keymap: Keymap,
  inputs: [Input],
  next: Input,
  events: [KeyEvent],
  causes: [Size],
) {
  about is_explained(keymap, inputs + [next], events, causes)
  claim if is_explained(keymap, inputs, events, causes) {
    is_explained(keymap, inputs + [next], events, causes)
  }
}

// What the virtual keyboard sends for an effect is what its press may type. If no modifier was down
// before but Shift, the only other one is the effect's own.
pub proof fn an_effect_is_explained(
  keymap: Keymap,
  inputs: [Input],
  press: Int,
  effect: Effect,
  before: VirtualKeyboard,
  events: [KeyEvent],
) {
  require may_mean(keymap, inputs, press, effect) and effect.is_well_formed()
  require effect is :layer(_) or are_lent(keymap, inputs, press, effect, before.down)
  require before.events().is_prefix_of(events)
  require every at in before.events().size..events.size {
    if events[at].motion == :press {
      is_part_of(effect, before.down, events[..at], events[at].key)
    }
  }

  claim every at in 0..before.events().size { events[..at] == before.events()[..at] }
  claim every at in before.events().size..events.size {
    if events[at].motion == :press {
      may_type(keymap, inputs, press, events[..at], events[at].key)
        and if before.holds_only_shift() {
          is_no_stray_shortcut(keymap, inputs, press, events[..at], events[at].key)
        }
    }
  }
}

// What's text after the virtual keyboard's events is text by the keys that it has down.
pub proof fn text_is_recognized(keyboard: VirtualKeyboard, effect: Effect) {
  require effect.is_well_formed()

  claim if is_text_after(keyboard.events(), effect) { typing.types_text(effect, keyboard.down) }
}

// What looks like a hold among the waiting strokes is one among the caller's inputs.
pub proof fn a_deliberate_stroke_is_held(
  inputs: [Input],
  strokes: [Stroke],
  tap_time: Duration,
  now: Moment,
) {
  require are_latest(inputs, strokes) and not strokes.is_empty()
  require not inputs.is_empty() and inputs[inputs.size - 1].time == now and tap_time > 0s
  require gesture.is_deliberate(strokes, tap_time, now)

  claim is_held(inputs, strokes[0].press.order, tap_time)
}
