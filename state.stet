// What a resolver remembers between calls, and what's always true of that. The `ProofOnly` fields
// are for the claims, and aren't kept at run time.

part of taphold

// A key or a chord whose meaning has been decided. It remembers that meaning, so that its release
// undoes the same thing whatever the layout is by then. A chord ends when any of its keys comes up.
type Active {
  keys: List<KeyCode>,
  trigger: Trigger,
  effect: Effect,
  press_time: Moment,
  release: Stamp?,

  // The input that pressed its first key.
  press: ProofOnly<Size>,

  // If it typed text, the input that pressed its last key.
  text_press: ProofOnly<Size?>,
}

// The state of one typist's keyboard.
pub type Resolver {
  keymap: Keymap,
  real_down: Set<KeyCode> = Set(),
  input_count: Size = 0,

  // The strokes that are held back, in the order they were pressed. The first is ambiguous.
  waiting: List<Stroke> = [],
  active: List<Active> = [],
  keyboard: VirtualKeyboard = VirtualKeyboard.new(),

  // The press just before the next one to be decided, unless a loss came between them.
  previous: Previous? = none,

  // All that has ever been active, oldest first.
  decided: ProofOnly<List<Active>> = proof_only([]),

  // All that the caller has said, oldest first. A stamp's order is an index into this.
  inputs: ProofOnly<List<Input>> = proof_only([]),

  // For each press that was ever sent, by its index among the events, the input that it stands for.
  // The entries for releases mean nothing.
  causes: ProofOnly<List<Size>> = proof_only([]),
}
  // **No stuck keys.** A virtual key is down only for something that's active, and whatever hasn't
  // been released is still down on the real keyboard.
  claim every key: KeyCode {
    @keyboard.down.count_of(key) == @active.count(active => active.effect.holds(key))
  }
  claim every active in @active { active.effect.is_well_formed() }
  claim every stroke in @waiting { stroke.release is not none or @real_down.has(stroke.key) }
  claim every active in @active {
    not active.keys.is_empty()
      and (active.release is not none or active.keys.all(key => @real_down.has(key)))
  }
  // **Order.** Each decision is one that the keymap allows, and types its key in its turn.
  claim every decision in @decided { @keymap.allows(decision.keys, decision.effect) }
  claim @keyboard.typed() == keys_meant(@decided)
  // This is proved of each method, though the C header lists it as not proved. So each export says
  // it again, where the header reports it correctly.
  claim every method { identical(@keymap, old @keymap) }
  // **Rolls are typing.** Decisions are made from the real times and order of the keys.
  claim @input_count == @inputs.size and are_latest(@inputs, @waiting)
  claim every press, input in @inputs {
    if input.action is :press(key) and is_down_at(@inputs, press, @inputs.size) {
      @real_down.has(key)
    }
  }
  // Whatever is active is what a real press may mean, and knows if that key has come up.
  claim every active in @active {
    may_mean(@keymap, @inputs, active.press, active.effect)
      and active.press < @first_undecided()
      and @inputs[active.press].action == :press(active.keys[0])
      and is_down_at(
        @inputs,
        active.press,
        if active.release is some(up) { up.order } else { @inputs.size },
      )
  }
  // It also knows enough to tell whether it may have been rolled.
  claim every active in @active {
    @inputs[active.press].time == active.press_time
      and (active.trigger == :pressed
        or history.is_held(@inputs, active.press, @keymap.timing.tap_time))
  }
  // So each press that goes out has only the modifiers that real keys were holding for it.
  claim is_explained(@keymap, @inputs, @keyboard.events(), @causes)
  claim every cause in @causes { cause < @first_undecided() }
  // **Letters stay letters.** Text is remembered until the next press is decided, or until a loss.
  claim every decision in @decided {
    decision.press < @inputs.size
      and if decision.text_press is some(text) {
        text < @first_undecided() and @inputs[text].action is :press(_)
      }
  }
  claim if @decided.last() is some(last)
      and last.text_press is some(text)
      and history.is_unbroken(@inputs, text, @first_undecided()) {
        @previous is some(previous)
          and previous.typed_text
          and previous.stroke.press.time == @inputs[text].time
      }
  claim respects_runs(@keymap, @inputs, @decided)
