const timing = Timing { tap_time: 200ms, chord_time: 40ms }

test "both times have to be positive" {
  expect Keymap.new([], Timing { ..timing, tap_time: each(0s, -1ms) }) fails :bad_timing
  expect Keymap.new([], Timing { ..timing, chord_time: each(0s, -1ms) }) fails :bad_timing
}

test "a key can't be bound twice the same way in one layer" {
  binding = Binding { keys: [30], effect: :key(1) }
  expect Keymap.new([binding, Binding { ..binding, effect: :key(2) }], timing) fails :duplicate(1)
  expect Keymap.new([binding, Binding { ..binding, layer: 1 }], timing) succeeds
  expect Keymap.new([binding, Binding { ..binding, trigger: :held }], timing) succeeds
}

test "a chord is a set of keys" {
  chord = Binding { keys: [30, 31], effect: :key(1) }
  expect Keymap.new([chord, Binding { ..chord, keys: [] }], timing) fails :no_keys(1)
  expect Keymap.new([Binding { ..chord, keys: [30, 31, 30] }], timing) fails :repeated_key(0)
  expect Keymap.new([chord, Binding { ..chord, keys: [31, 30] }], timing) fails :duplicate(1)
}

test "a chord has to be held to be a modifier" {
  chord = Binding { keys: [30, 31], effect: :key(each(29, 42, 54, 56, 58, 97, 100, 125, 126)) }
  expect Keymap.new([chord], timing) fails :chord_needs_hold(0)
  expect Keymap.new([Binding { ..chord, trigger: :held }], timing) succeeds
}
