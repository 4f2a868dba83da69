const timing = Timing { tap_time: 200ms }

test "the tap time has to be positive" {
  expect Keymap.new([], Timing { tap_time: each(0s, -1ms) }) fails :bad_timing
}

test "a key can't be bound twice the same way in one layer" {
  binding = Binding { key: 30, effect: :key(1) }
  expect Keymap.new([binding, Binding { ..binding, effect: :key(2) }], timing) fails :duplicate(1)
  expect Keymap.new([binding, Binding { ..binding, layer: 1 }], timing) succeeds
  expect Keymap.new([binding, Binding { ..binding, trigger: :held }], timing) succeeds
}
