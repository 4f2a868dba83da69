// Keys and their events, on both the real keyboard and the virtual one.

// A Linux key code, such as KEY_A in <linux/input-event-codes.h>.
pub type KeyCode = u16

pub type Motion = press | release
pub data KeyEvent { key: KeyCode, motion: Motion }

// Whether a key changes the meaning of those that are pressed while it's down.
pub table is_modifier(key: KeyCode) -> Bool {
  29 or 97   => true  // Control
  42 or 54   => true  // Shift
  56 or 100  => true  // Alt
  125 or 126 => true  // Meta
  58         => true  // Caps Lock, which desktops often turn into Control
  else       => false
}

pub fn is_shift(key: KeyCode) -> Bool { key == 42 or key == 54 }

// Whether a key is a modifier other than Shift, so that what's pressed under it isn't text.
pub fn makes_shortcuts(key: KeyCode) -> Bool { is_modifier(key) and not is_shift(key) }

// Whether a key types a letter, a digit, punctuation or a space.
pub table is_text(key: KeyCode) -> Bool {
  2..=13  => true  // 1 to =
  16..=27 => true  // Q to ]
  30..=41 => true  // A to `
  43..=53 => true  // \ to /
  57      => true  // Space
  else    => false
}
