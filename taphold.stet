// Rewrites a live stream of key events, so that comfortable keys double as modifiers. The caller
// keeps the keyboards and the clock.

pub module

import ./keymap { Keymap }
import ./keys
import ./virtual_keyboard { VirtualKeyboard }

pub type KeyCode = keys.KeyCode
pub type Motion = keys.Motion
pub type KeyEvent = keys.KeyEvent
pub type Layer = keymap.Layer
pub type Effect = keymap.Effect
pub type Binding = keymap.Binding
pub type BadKeymap = keymap.BadKeymap

pub data Output {
  // Send these to the virtual keyboard, in order.
  events: List<KeyEvent>,
}

// A press whose meaning has been decided. It remembers that meaning, so that its release undoes the
// same thing whatever the layout is by then.
type Active { key: KeyCode, effect: Effect }

// The state of one typist's keyboard.
pub type Resolver {
  keymap: Keymap,
  real_down: Set<KeyCode> = Set(),
  active: List<Active> = [],
  keyboard: VirtualKeyboard = VirtualKeyboard.new(),
}

// Starts with every key up. A key that no binding matches stands for itself.
export fn Resolver.new(bindings: [Binding]) -> Resolver fails BadKeymap {
  Resolver { keymap: Keymap.new(bindings) }
}

// Takes the real keyboard's next event. A press of a key that's already down is ignored, and so is
// a release of one that's up.
export fn Resolver.push(edit self, key: KeyCode, motion: Motion) -> Output {
  match motion {
    :press => if @real_down.add(key) { @start(key) }
    :release => if @real_down.swap_remove(key) { @end(key) }
  }

  Output { events: @keyboard.take_events() }
}

fn Resolver.start(edit self, key: KeyCode) {
  found = @keymap.bindings.first_where(binding => binding.key == key and @is_on(binding.layer))
  effect = found?.effect else Effect.key(key)
  if effect is :key(sent) { @keyboard.press(sent) }
  @active.push(Active { key, effect })
}

fn Resolver.end(edit self, key: KeyCode) {
  at = @active.find_where(active => active.key == key) else panic("a key that's down is active")
  if @active.remove(at).effect is :key(sent) { @keyboard.release(sent) }
}

fn Resolver.is_on(self, layer: Layer) -> Bool {
  layer == 0 or @active.any(active => active.effect == :layer(layer))
}
