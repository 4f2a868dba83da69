// The keyboard that applications see. Every event that the library returns is made here.

import ./keymap { Effect }
import ./keys { KeyCode, KeyEvent, is_modifier, is_shift }

// Whether `key` is down after these events, or none if it was ever pressed while down or released
// while up.
pub spec fn is_down_after(events: [KeyEvent], key: KeyCode) -> Bool? {
  last = events.last() else return false
  was_down = try is_down_after(events[..events.size - 1], key)
  if last.key != key { return was_down }
  if was_down == (last.motion == :release) { not was_down } else { none }
}

// The keys that these events type, leaving out modifiers.
pub spec fn keys_typed(events: [KeyEvent]) -> [KeyCode] {
  events
    .filter(event => event.motion == :press and not is_modifier(event.key))
    .map(event => event.key)
}

// Whether an effect may press `key` after these events. A combination's key needs its modifier to
// be down, and no modifier is down but the effect's own and those in `under`.
pub spec fn is_part_of(effect: Effect, under: [KeyCode], events: [KeyEvent], key: KeyCode) -> Bool {
  effect.holds(key)
    and (if effect is :combination(both) and key == both.key {
      is_down_after(events, both.modifier) == true
    })
    and every modifier: KeyCode {
      if is_modifier(modifier) and is_down_after(events, modifier) == true {
        modifier != key and (effect.holds(modifier) or under.has(modifier))
      }
    }
}

pub type VirtualKeyboard {
  // A key is listed once for each time that it's being held, as when two real keys both mean Shift.
  pub readonly down: List<KeyCode> = [],
  pub readonly outbox: List<KeyEvent> = [],
  pub readonly sent: ProofOnly<List<KeyEvent>> = proof_only([]),
}
  claim every key: KeyCode { is_down_after(@sent + @outbox, key) == @down.has(key) }

pub spec fn VirtualKeyboard.events(self) -> [KeyEvent] { @sent + @outbox }
pub spec fn VirtualKeyboard.typed(self) -> [KeyCode] { keys_typed(@events()) }

// Whether every event since `before` is a release.
pub spec fn VirtualKeyboard.has_only_released(self, before: VirtualKeyboard) -> Bool {
  before.events().is_prefix_of(@events())
    and every at in before.events().size..@events().size { @events()[at].motion == :release }
}

// Whether no modifier is down but Shift.
pub spec fn VirtualKeyboard.holds_only_shift(self) -> Bool {
  every key: KeyCode {
    if is_modifier(key) and @down.has(key) { is_shift(key) }
  }
}

pub fn VirtualKeyboard.new() -> VirtualKeyboard { VirtualKeyboard {} }

// A modifier that's already down is shared. Any other key is struck again, so that no letter is
// lost.
pub fn VirtualKeyboard.press(edit self, key: KeyCode) {
  claim @down == old @down + [key] and @sent == old @sent
  claim @typed() == if is_modifier(key) { old @typed() } else { old @typed() + [key] }

  if not @down.has(key) {
    @outbox.push(KeyEvent { key, motion: :press })
  } else if not is_modifier(key) {
    @outbox.push(KeyEvent { key, motion: :release })
    @outbox.push(KeyEvent { key, motion: :press })
  }

  @down.push(key)
}

// Presses the keys that an effect holds, starting with a combination's modifier.
pub fn VirtualKeyboard.press_effect(edit self, effect: Effect) {
  proved require effect.is_well_formed()

  claim every key: KeyCode {
    @down.count_of(key) == (old @down).count_of(key) + if effect.holds(key) { 1 } else { 0 }
  }

  claim @sent == old @sent and (old @events()).is_prefix_of(@events())
  claim @typed()
    == if effect.main_key() is some(key) and not is_modifier(key) {
      old @typed() + [key]
    } else {
      old @typed()
    }

  // **Combinations are whole.**
  claim every at in (old @events()).size..@events().size {
    if @events()[at].motion == :press {
      is_part_of(effect, old @down, @events()[..at], @events()[at].key)
    }
  }

  if effect is :combination(both) { @press(both.modifier) }
  if effect.main_key() is some(key) { @press(key) }
}

// Undoes one `press_effect`, in the other order.
pub fn VirtualKeyboard.release_effect(edit self, effect: Effect) {
  proved require effect.is_well_formed()
  proved require every key: KeyCode {
    if effect.holds(key) { @down.has(key) }
  }

  claim every key: KeyCode {
    @down.count_of(key) == (old @down).count_of(key) - if effect.holds(key) { 1 } else { 0 }
  }

  claim @typed() == old @typed() and @sent == old @sent

  if effect.main_key() is some(key) { @release(key) }
  if effect is :combination(both) { @release(both.modifier) }
}

// Undoes one `press`. The key comes up when nothing else holds it.
pub fn VirtualKeyboard.release(edit self, key: KeyCode) {
  proved require @down.has(key)

  claim every other: KeyCode {
    @down.count_of(other) == (old @down).count_of(other) - if other == key { 1 } else { 0 }
  }

  claim @typed() == old @typed() and @sent == old @sent

  at = @down.find(key) else panic("only a key that was pressed is released")
  @down.remove(at)
  if not @down.has(key) { @outbox.push(KeyEvent { key, motion: :release }) }
}

// Returns the events since the last call, oldest first.
pub fn VirtualKeyboard.take_events(edit self) -> List<KeyEvent> {
  claim @sent == old @sent + result and result == old @outbox and @outbox.is_empty()
  claim @down == old @down and @typed() == old @typed()

  @sent = proof_only(@sent + @outbox)
  replace(edit @outbox, [])
}
