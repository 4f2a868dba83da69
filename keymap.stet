// What the user has asked each key to mean.

import ./keys { KeyCode, is_modifier }

// A layout. Layer 0 is always on, and any other is on while a key holds it.
pub type Layer = u8

// One modifier and one other key, such as Shift with 9.
pub data Combination { modifier: KeyCode, key: KeyCode }

// What a binding does for as long as it's down: hold a virtual key, turn on a layer, or hold both
// keys of a combination.
pub type Effect = key(KeyCode) | layer(Layer) | combination(Combination)

// The virtual key that an effect is for, leaving out a combination's modifier.
pub fn Effect.main_key(self) -> KeyCode? {
  match self {
    :key(key) => key
    :layer(_) => none
    :combination(both) => both.key
  }
}

// Whether an effect is for a key that's no modifier, such as a letter, an arrow or Escape.
internal fn Effect.types_a_key(self) -> Bool { @main_key() is some(key) and not is_modifier(key) }

// Whether an effect keeps this virtual key down.
pub fn Effect.holds(self, key: KeyCode) -> Bool {
  self == :key(key) or (self is :combination(both) and (both.modifier == key or both.key == key))
}

pub spec fn Effect.is_well_formed(self) -> Bool {
  if self is :combination(both) {
    is_modifier(both.modifier) and not is_modifier(both.key)
  } else {
    true
  }
}

// Whether an effect presses a modifier, by itself or in a combination.
pub spec fn Effect.has_modifier(self) -> Bool {
  self is :combination(_) or (self is :key(key) and is_modifier(key))
}

// `pressed` is how an ordinary key acts. `held` needs a deliberate hold: the key stays down for the
// tap time, or other keys go down and all come up again while it's down. A chord is only held if
// its keys all stay down for the tap time.
pub type Trigger = pressed | held

// Gives a meaning to one key, or to a chord of several, while `layer` is on.
pub data Binding {
  layer: Layer = 0,
  keys: List<KeyCode>,
  trigger: Trigger = :pressed,
  effect: Effect,

  // Marks a hold or a chord that a press can start even in a run of typing.
  works_while_typing: Bool = false,
}

// What some presses were taken for. It has no list of keys, so it's cheap to pass around.
pub data Meaning { key_count: Size, trigger: Trigger, effect: Effect }

internal fn Binding.meaning(self) -> Meaning {
  Meaning { key_count: @keys.size, trigger: @trigger, effect: @effect }
}

// A key that no binding matches stands for itself.
pub fn Meaning.of_unbound(key: KeyCode) -> Meaning {
  Meaning { key_count: 1, trigger: :pressed, effect: :key(key) }
}

pub data Timing {
  // A key that's down for this long is held. 200 ms suits most people.
  tap_time: Duration,

  // A chord's keys go down within this time, and then stay down together for as long. Try 40 ms.
  chord_time: Duration,

  // A press that comes within this time of one that typed text is in a run, and starts no hold or
  // chord unless that's marked `works_while_typing`. Try 150 ms. Zero turns this off.
  typing_time: Duration = 0s,

  // A key that's pressed again within this time of coming up from a tap isn't a hold, so its letter
  // stays down and auto-repeats. Try 120 ms. Zero turns this off.
  repeat_time: Duration = 0s,
}

// Each number is the index of the binding that's at fault.
pub type BadKeymap =
  | bad_timing
  | no_keys(Size)
  | repeated_key(Size)
  | duplicate(Size)
  | chord_needs_hold(Size)
  | bad_combination_modifier(Size)
  | bad_combination_key(Size)

BadKeymap is Shown {
  fn text(self) -> Text {
    match self {
      :bad_timing => "a time in the timing is negative, or the tap time or the chord time is zero"
      :no_keys(index) => "binding {index} has no keys"
      :repeated_key(index) => "binding {index} has a key twice"
      :duplicate(index) => "binding {index} has the same layer, keys and trigger as an earlier one"
      :chord_needs_hold(index) =>
        "binding {index} is a chord that leads to a modifier, so it has to be held"
      :bad_combination_modifier(index) =>
        "binding {index} has a combination whose modifier isn't a modifier"
      :bad_combination_key(index) => "binding {index} has a combination whose key is a modifier"
    }
  }
}

pub type Keymap {
  // These are in order of precedence, so the first that matches is the one that's meant.
  pub readonly bindings: List<Binding>,
  pub readonly timing: Timing,
  pub readonly modifier_layers: ProofOnly<Set<Layer>>,
}
  claim @timing.tap_time > 0s and @timing.chord_time > 0s
  claim every binding in @bindings { not binding.keys.is_empty() }
  claim every binding in @bindings { binding.effect.is_well_formed() }
  // The only way to a modifier without a hold is one key at a time, through `modifier_layers`.
  claim every binding in @bindings {
    if binding.trigger == :pressed and leads_to_modifier(binding.effect, @modifier_layers) {
      binding.keys.size == 1 and (binding.layer == 0 or @modifier_layers.has(binding.layer))
    }
  }
  claim every i in 0..@bindings.size {
    every j in i + 1..@bindings.size { not outranks(@bindings[j], @bindings[i]) }
  }

// The binding with most keys wins, then the one in the highest layer, and then held over pressed.
spec fn outranks(a: Binding, b: Binding) -> Bool {
  if a.keys.size != b.keys.size { return a.keys.size > b.keys.size }
  if a.layer != b.layer { return a.layer > b.layer }
  a.trigger == :held and b.trigger == :pressed
}

// Whether these keys can have this effect: one key as itself, or as some binding says.
pub spec fn Keymap.allows(self, pressed: [KeyCode], effect: Effect) -> Bool {
  is_itself(pressed, effect) or any binding in @bindings { binding.gives(pressed, effect) }
}

// In a run, that binding can't be a hold or a chord unless it's marked.
pub spec fn Keymap.allows_in_run(self, pressed: [KeyCode], effect: Effect) -> Bool {
  is_itself(pressed, effect) or any binding in @bindings {
    binding.gives(pressed, effect)
      and (binding.works_while_typing or (binding.keys.size == 1 and binding.trigger == :pressed))
  }
}

spec fn is_itself(pressed: [KeyCode], effect: Effect) -> Bool {
  pressed.size == 1 and effect == :key(pressed[0])
}

spec fn Binding.gives(self, pressed: [KeyCode], effect: Effect) -> Bool {
  @effect == effect and @keys.size == pressed.size and pressed.all(key => @keys.has(key))
}

// Whether a marked binding names this key.
pub spec fn Keymap.marks(self, key: KeyCode) -> Bool {
  any binding in @bindings { binding.works_while_typing and binding.keys.has(key) }
}

// Whether a key never stands for itself, as when Caps Lock is bound to Escape.
pub spec fn Keymap.replaces(self, key: KeyCode) -> Bool {
  any binding in @bindings {
    binding.layer == 0 and binding.keys == [key] and binding.trigger == :pressed
  }
}

pub fn Keymap.new(bindings: [Binding], timing: Timing) -> Keymap fails BadKeymap {
  claim if succeeds {
    is_permutation(result.bindings, bindings) and result.timing == timing
  }

  if timing.tap_time <= 0s or timing.chord_time <= 0s { fail :bad_timing }
  if timing.typing_time < 0s or timing.repeat_time < 0s { fail :bad_timing }

  modifier_layers = find_modifier_layers(bindings)
  var seen = Set<(Layer, List<KeyCode>, Trigger)>()
  for index, binding in bindings {
    if binding.keys.is_empty() { fail :no_keys(index) }
    if Set.of(binding.keys).size < binding.keys.size { fail :repeated_key(index) }
    if binding.effect is :combination(both) {
      if not is_modifier(both.modifier) { fail :bad_combination_modifier(index) }
      if is_modifier(both.key) { fail :bad_combination_key(index) }
    }

    if turns_roll_into_modifier(binding, modifier_layers) { fail :chord_needs_hold(index) }
    if not seen.add((binding.layer, binding.keys.sorted(), binding.trigger)) {
      fail :duplicate(index)
    }
  }

  Keymap {
    bindings: bindings.sorted_by(precedence),
    timing,
    modifier_layers: proof_only(modifier_layers),
  }
}

// A fast enough roll looks just like a chord that's pressed, so only a held one may lead to a
// modifier.
fn turns_roll_into_modifier(binding: Binding, modifier_layers: Set<Layer>) -> Bool {
  binding.keys.size > 1
    and binding.trigger == :pressed
    and leads_to_modifier(binding.effect, modifier_layers)
}

pub fn leads_to_modifier(effect: Effect, modifier_layers: Set<Layer>) -> Bool {
  match effect {
    :key(key) => is_modifier(key)
    :layer(layer) => modifier_layers.has(layer)
    :combination(_) => true
  }
}

// The layers from which presses can reach a modifier with no hold, even by way of other layers.
// Layer 0 isn't one, since turning it on does nothing.
fn find_modifier_layers(bindings: [Binding]) -> Set<Layer> {
  var found = Set<Layer>()
  loop {
    next = bindings.first_where(binding => {
      binding.layer != 0
        and not found.has(binding.layer)
        and binding.trigger == :pressed
        and leads_to_modifier(binding.effect, found)
    }) else return found

    found.add(next.layer)
  }
}

// The longest chord comes first, and then the highest layer. Within a layer, a hold has to be ruled
// out before a press counts.
fn precedence(binding: Binding) -> (Int, Int, Bool) {
  (-binding.keys.size, -Int(binding.layer), binding.trigger == :pressed)
}
