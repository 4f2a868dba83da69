test "a key can't be bound twice in one layer" {
  binding = Binding { key: 30, effect: :key(1) }
  expect Keymap.new([binding, Binding { ..binding, effect: :key(2) }]) fails :duplicate(1)
  expect Keymap.new([binding, Binding { ..binding, layer: 1 }]) succeeds
}
