// What the user has asked each key to mean.

import ./keys { KeyCode }

// A layout. Layer 0 is always on, and any other is on while a key holds it.
pub type Layer = u8

// What a binding does for as long as it's down: hold a virtual key, or turn on a layer.
pub type Effect = key(KeyCode) | layer(Layer)

// Gives a key a meaning while `layer` is on.
pub data Binding { layer: Layer = 0, key: KeyCode, effect: Effect }

// Each number is the index of the binding that's at fault.
pub type BadKeymap = duplicate(Size)

BadKeymap is Shown {
  fn text(self) -> Text {
    match self {
      :duplicate(index) => "binding {index} has the same layer and key as an earlier one"
    }
  }
}

pub type Keymap {
  // These are in order of precedence, so the first that matches is the one that's meant.
  pub readonly bindings: List<Binding>,
}

pub fn Keymap.new(bindings: [Binding]) -> Keymap fails BadKeymap {
  var seen = Set<(Layer, KeyCode)>()
  for index, binding in bindings {
    if not seen.add((binding.layer, binding.key)) { fail :duplicate(index) }
  }

  Keymap { bindings: bindings.sorted_by(precedence) }
}

// The highest layer comes first.
fn precedence(binding: Binding) -> Int { -Int(binding.layer) }
