// The terms that a resolver's claims are written in. None of this runs.

part of taphold

// The input that pressed the oldest key that's held back, or else the next input to come.
spec fn Resolver.first_undecided(self) -> Int {
  if @waiting.is_empty() { @inputs.size } else { @waiting[0].press.order }
}

// The keys that these decisions type, leaving out modifiers.
spec fn keys_meant(decisions: [Active]) -> [KeyCode] {
  decisions.flat_map(
    decision => if decision.effect.main_key() is some(key) and not keys.is_modifier(key) {
      [key]
    } else {
      []
    }
  )
}

// Whether the oldest keys that are held back may be given this meaning.
spec fn Resolver.may_start(self, meaning: Meaning) -> Bool {
  if not 1 <= meaning.key_count <= @waiting.size { return false }

  press = @waiting[0].press.order
  pressed = @waiting[..meaning.key_count].map(stroke => stroke.key)
  meaning.effect.is_well_formed()
    and may_mean(@keymap, @inputs, press, meaning.effect)
    and (meaning.trigger == :pressed or history.is_held(@inputs, press, @keymap.timing.tap_time))
    and @keymap.allows(pressed, meaning.effect)
    and if @is_waiting_in_run() { @keymap.allows_in_run(pressed, meaning.effect) }
}

spec fn Resolver.has_ended_finished(self) -> Bool {
  every active in @active { not active.is_finished(@waiting) }
}

// No press in a run has started a hold or a chord that isn't marked.
spec fn respects_runs(keymap: Keymap, inputs: [Input], decisions: [Active]) -> Bool {
  every at in 1..decisions.size {
    if decisions[at - 1].text_press is some(text)
        and history.is_in_run(inputs, text, decisions[at].press, keymap.timing.typing_time) {
      keymap.allows_in_run(decisions[at].keys, decisions[at].effect)
    }
  }
}

// Whether the oldest key that's held back was pressed in a run.
spec fn Resolver.is_waiting_in_run(self) -> Bool {
  not @waiting.is_empty()
    and @decided.last() is some(last)
    and last.text_press is some(text)
    and history.is_in_run(@inputs, text, @first_undecided(), @keymap.timing.typing_time)
}

// Besides that rule for decisions, a key in a run only holds things up if a marked binding names
// it.
spec fn Resolver.has_kept_letters(self) -> Bool {
  respects_runs(@keymap, @inputs, @decided)
    and if @is_waiting_in_run() { @keymap.marks(@waiting[0].key) }
}

// The keys that the decisions have used up, followed by those that are waiting. The exports claim
// that this is exactly the real presses, in order.
spec fn Resolver.presses(self) -> [KeyCode] {
  @decided.flat_map(decision => decision.keys) + @waiting.map(stroke => stroke.key)
}

spec fn Resolver.has_typed_in_order(self) -> Bool {
  keys_typed(@keyboard.sent) == keys_meant(@decided)
}

// Over all the events that were ever returned, each key's presses and releases alternate. If no
// real key is down, each has ended with a release.
spec fn Resolver.has_no_stuck_keys(self) -> Bool {
  every key: KeyCode {
    is_down_after(@keyboard.sent, key) is some(is_down) and not (is_down and @real_down.is_empty())
  }
}

// No event has been kept back, and a virtual key is down only while a real key that may mean it is.
// But a modifier may outlast that key while a press is held back.
spec fn Resolver.has_released_promptly(self) -> Bool {
  @keyboard.outbox.is_empty() and every key: KeyCode {
    if is_down_after(@keyboard.sent, key) == true
        and (@waiting.is_empty() or not keys.is_modifier(key)) {
      any press in 0..@inputs.size {
        is_down_at(@inputs, press, @inputs.size) and any effect: Effect {
          effect.holds(key) and may_mean(@keymap, @inputs, press, effect)
        }
      }
    }
  }
}

// Every press that was ever returned is one that its real press may type, modifiers and all. By
// `a_roll_is_not_held`, a key that was rolled is only a modifier if it's a plain one.
spec fn Resolver.has_only_meant_modifiers(self) -> Bool {
  is_explained(@keymap, @inputs, @keyboard.sent, @causes)
}

// What has been sent since `before` stands for presses that were held back then or came later, and
// for none that's held back now. So an old hold can't excuse a new modifier.
spec fn Resolver.follows(self, before: Resolver) -> Bool {
  before.causes.is_prefix_of(@causes)
    and before.first_undecided() <= @first_undecided()
    and every at in before.causes.size..@causes.size {
      before.first_undecided() <= @causes[at] < @first_undecided()
    }
}

// There's a deadline exactly when a stroke is held back, and it's in the future, unless the clock
// has reached the end of its range. It's within the tap time or the chord time of such a stroke's
// press. Nothing is held back once every real key is up.
spec fn Resolver.is_timely(self, deadline: Moment?, now: Moment) -> Bool {
  if deadline is some(time) {
    time >= now + 1us and not @real_down.is_empty() and any stroke in @waiting {
      time - stroke.press.time <= max(@keymap.timing.tap_time, @keymap.timing.chord_time)
    }
  } else {
    @waiting.is_empty()
  }
}
