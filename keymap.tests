const timing = Timing { tap_time: 200ms, chord_time: 40ms }

test "both times have to be positive" {
  expect Keymap.new([], Timing { ..timing, tap_time: each(0s, -1ms) }) fails :bad_timing
  expect Keymap.new([], Timing { ..timing, chord_time: each(0s, -1ms) }) fails :bad_timing
}

test "the typing time and the repeat time may be zero, but not negative" {
  expect Keymap.new([], Timing { ..timing, typing_time: each(0s, 1us, 24h) }) succeeds
  expect Keymap.new([], Timing { ..timing, typing_time: -1us }) fails :bad_timing
  expect Keymap.new([], Timing { ..timing, repeat_time: each(0s, 1us, 24h) }) succeeds
  expect Keymap.new([], Timing { ..timing, repeat_time: -1us }) fails :bad_timing
}

test "any positive times will do" {
  expect Keymap.new([], Timing { tap_time: each(1us, 24h), chord_time: each(1us, 24h) }) succeeds
}

test "a key can't be bound twice the same way in one layer" {
  binding = Binding { keys: [30], effect: :key(1) }
  expect Keymap.new([binding, Binding { ..binding, effect: :key(2) }], timing) fails :duplicate(1)
  expect Keymap.new([binding, Binding { ..binding, layer: 1 }], timing) succeeds
  expect Keymap.new([binding, Binding { ..binding, trigger: :held }], timing) succeeds
}

test "the mark doesn't change which keymaps are refused" {
  chord = Binding { keys: [30, 31], effect: :key(1) }
  marked = Binding { ..chord, works_while_typing: true }
  expect Keymap.new([marked, Binding { ..marked, keys: [30] }], timing) succeeds
  expect Keymap.new([chord, marked], timing) fails :duplicate(1)
  expect Keymap.new([Binding { ..marked, effect: :key(29) }], timing) fails :chord_needs_hold(0)
}

test "a chord is a set of keys" {
  chord = Binding { keys: [30, 31], effect: :key(1) }
  expect Keymap.new([chord, Binding { ..chord, keys: [] }], timing) fails :no_keys(1)
  expect Keymap.new([Binding { ..chord, keys: [30, 31, 30] }], timing) fails :repeated_key(0)
  expect Keymap.new([chord, Binding { ..chord, keys: [31, 30] }], timing) fails :duplicate(1)
}

test "a chord has to be held to be a modifier" {
  chord = Binding { keys: [30, 31], effect: :key(each(29, 42, 54, 56, 58, 97, 100, 125, 126)) }
  expect Keymap.new([chord], timing) fails :chord_needs_hold(0)
  expect Keymap.new([Binding { ..chord, trigger: :held }], timing) succeeds
}

test "a chord has to be held if presses lead from its layer to a modifier" {
  chord = Binding { keys: [30, 31], effect: :layer(3) }
  onward = Binding { layer: 3, keys: [32], effect: :layer(255) }
  back = Binding { layer: 255, keys: [33], effect: :layer(3) }
  control = Binding { layer: 255, keys: [34], effect: :key(29) }
  expect Keymap.new([chord, onward, back, control], timing) fails :chord_needs_hold(0)
  expect Keymap.new([control, back, onward, chord], timing) fails :chord_needs_hold(3)
  expect Keymap.new([chord, onward, back], timing) succeeds
  expect Keymap.new([chord, back, control], timing) succeeds

  // One hold anywhere on the way is enough.
  var way = [chord, onward, control]
  way[each(0..3)].trigger = :held
  expect Keymap.new(way, timing) succeeds
}

fn combination(modifier: KeyCode, key: KeyCode) -> Binding {
  Binding { keys: [30], effect: :combination(Combination { modifier, key }) }
}

test "a combination is one modifier and one other key" {
  good = Binding { keys: [31], effect: :key(1) }
  expect Keymap.new([good, combination(30, 10)], timing) fails :bad_combination_modifier(1)
  expect Keymap.new([good, combination(42, each(29, 42, 58))], timing) fails :bad_combination_key(1)
  expect Keymap.new([good, combination(58, 30)], timing) succeeds

  modifiers: List<KeyCode> = [29, 42, 54, 56, 58, 97, 100, 125, 126]
  all = List.filled_by(65536, code => KeyCode(code))
  expect all.filter(key => not is_refused([combination(key, 10)])) == modifiers
  expect all.filter(key => is_refused([combination(42, key)])) == modifiers
}

test "a chord has to be held to be a combination, or for presses to lead from it to one" {
  single = combination(each(29, 42), 44)
  chord = Binding { ..single, keys: [31, 32] }
  expect Keymap.new([chord], timing) fails :chord_needs_hold(0)
  expect Keymap.new([Binding { ..chord, trigger: :held }], timing) succeeds

  var way = [Binding { ..chord, effect: :layer(1) }, Binding { ..single, layer: 1 }]
  expect Keymap.new(way, timing) fails :chord_needs_hold(0)
  way[each(0..2)].trigger = :held
  expect Keymap.new(way, timing) succeeds
}

test "a chord that does nothing doesn't lead to the modifiers of layer 0" {
  chord = Binding { keys: [30, 31], effect: :layer(0) }
  expect Keymap.new([chord, Binding { keys: [58], effect: :key(29) }], timing) succeeds
}

test "just the nine modifiers are refused as a pressed chord" {
  refused = List
    .filled_by(65536, code => KeyCode(code))
    .filter(key => { is_refused([Binding { keys: [30, 31], effect: :key(key) }]) })

  expect refused == [29, 42, 54, 56, 58, 97, 100, 125, 126]
}

fn is_refused(bindings: [Binding]) -> Bool {
  _ = Keymap.new(bindings, timing) catch _ { return true }
  false
}

test "a pair of bindings is refused only for the reasons in README.md and NOTES.md" {
  key_lists: List<List<KeyCode>> = [[], [1], [2], [1, 1], [1, 2], [2, 1], [1, 2, 3, 4, 5]]
  var all = List<Binding>()
  for keys in key_lists {
    for layer in [u8(0), 1, 255] {
      for effect in [Effect.key(30), :key(29), :layer(29)] {
        for trigger in Trigger.all { all.push(Binding { layer, keys, trigger, effect }) }
      }
    }
  }

  for a in all {
    for b in all {
      has_bad_one = [a, b].any(each => {
        each.keys.is_empty()
          or each.keys == [1, 1]
          or (each.keys.size > 1 and each.trigger == :pressed and each.effect == :key(29))
      })

      has_same_keys = a.keys.all(key => b.keys.has(key)) and b.keys.all(key => a.keys.has(key))
      is_duplicate = has_same_keys and a.layer == b.layer and a.trigger == b.trigger
      expect is_refused([a, b]) == (has_bad_one or is_duplicate)
    }
  }
}

test "each refusal says what's wrong, and where" {
  problems: List<BadKeymap> = [
    :bad_timing,
    :no_keys(1),
    :repeated_key(2),
    :duplicate(3),
    :chord_needs_hold(4),
    :bad_combination_modifier(5),
    :bad_combination_key(6),
  ]
  expect problems.map(problem => "{problem}") == [
    "a time in the timing is negative, or the tap time or the chord time is zero",
    "binding 1 has no keys",
    "binding 2 has a key twice",
    "binding 3 has the same layer, keys and trigger as an earlier one",
    "binding 4 is a chord that leads to a modifier, so it has to be held",
    "binding 5 has a combination whose modifier isn't a modifier",
    "binding 6 has a combination whose key is a modifier",
  ]
}
