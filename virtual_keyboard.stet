// The keyboard that applications see. Every event that the library returns is made here.

import ./keys { KeyCode, KeyEvent, is_modifier }

pub type VirtualKeyboard {
  // A key is listed once for each time that it's being held, as when two real keys both mean Shift.
  pub readonly down: List<KeyCode> = [],
  outbox: List<KeyEvent> = [],
}

pub fn VirtualKeyboard.new() -> VirtualKeyboard { VirtualKeyboard {} }

// A modifier that's already down is shared. Any other key is struck again, so that no letter is
// lost.
pub fn VirtualKeyboard.press(edit self, key: KeyCode) {
  if not @down.has(key) {
    @outbox.push(KeyEvent { key, motion: :press })
  } else if not is_modifier(key) {
    @outbox.push(KeyEvent { key, motion: :release })
    @outbox.push(KeyEvent { key, motion: :press })
  }

  @down.push(key)
}

// Undoes one `press`. The key comes up when nothing else holds it.
pub fn VirtualKeyboard.release(edit self, key: KeyCode) {
  at = @down.find(key) else panic("only a key that was pressed is released")
  @down.remove(at)
  if not @down.has(key) { @outbox.push(KeyEvent { key, motion: :release }) }
}

// Returns the events since the last call, oldest first.
pub fn VirtualKeyboard.take_events(edit self) -> List<KeyEvent> { replace(edit @outbox, []) }
