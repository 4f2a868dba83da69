// What the user has asked each key to mean.

import ./keys { KeyCode }

// A layout. Layer 0 is always on, and any other is on while a key holds it.
pub type Layer = u8

// What a binding does for as long as it's down: hold a virtual key, or turn on a layer.
pub type Effect = key(KeyCode) | layer(Layer)

// `pressed` is how an ordinary key acts. `held` needs a deliberate hold: the key stays down for the
// tap time, or other keys go down and all come up again while it's down.
pub type Trigger = pressed | held

// Gives a key a meaning while `layer` is on.
pub data Binding { layer: Layer = 0, key: KeyCode, trigger: Trigger = :pressed, effect: Effect }

pub data Timing {
  // A key that's down for this long is held. 200 ms suits most people.
  tap_time: Duration,
}

// Each number is the index of the binding that's at fault.
pub type BadKeymap = bad_timing | duplicate(Size)

BadKeymap is Shown {
  fn text(self) -> Text {
    match self {
      :bad_timing => "a time in the timing isn't positive"
      :duplicate(index) => "binding {index} has the same layer, key and trigger as an earlier one"
    }
  }
}

pub type Keymap {
  // These are in order of precedence, so the first that matches is the one that's meant.
  pub readonly bindings: List<Binding>,
  pub readonly timing: Timing,
}

pub fn Keymap.new(bindings: [Binding], timing: Timing) -> Keymap fails BadKeymap {
  if timing.tap_time <= 0s { fail :bad_timing }

  var seen = Set<(Layer, KeyCode, Trigger)>()
  for index, binding in bindings {
    if not seen.add((binding.layer, binding.key, binding.trigger)) { fail :duplicate(index) }
  }

  Keymap { bindings: bindings.sorted_by(precedence), timing }
}

// The highest layer comes first. Within a layer, a hold has to be ruled out before a press counts.
fn precedence(binding: Binding) -> (Int, Bool) {
  (-Int(binding.layer), binding.trigger == :pressed)
}
