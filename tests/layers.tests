import taphold { Binding }
import ./typist { code, play }

const keymap: List<Binding> = [
  Binding { keys: [code("caps")], effect: :layer(1) },
  Binding { keys: [code("alt")], effect: :layer(2) },
  Binding { keys: [code("esc")], effect: :layer(1) },
  Binding { keys: [code("s")], effect: :key(code("a")) },
  Binding { keys: [code("d")], effect: :layer(0) },
  Binding { layer: 1, keys: [code("h")], effect: :key(code("left")) },
  Binding { layer: 2, keys: [code("h")], effect: :key(code("home")) },
]

test "keys with no binding pass straight through" {
  expect play(keymap, "+shift +a -shift +c -a -c") == "+shift +a -shift +c -a -c"
}

test "repeated presses and stray releases are ignored" {
  expect play(keymap, "-a +a +a -a -a") == "+a -a"
}

test "two keys that mean the same letter both type it" {
  expect play(keymap, "+a +s -a -s") == "+a -a +a -a"
}

test "a layer lasts while any of its keys is down" {
  expect play(keymap, "+caps +h -h -caps +h -h") == "+left -left +h -h"
  expect play(keymap, "+caps +esc -caps +h -h -esc") == "+left -left"
}

test "the highest layer wins, and what it leaves out falls through" {
  expect play(keymap, each("+caps +alt +h +s +c", "+alt +caps +h +s +c")) == "+home +a +c"
}

test "a release matches its press after the layout changes" {
  expect play(keymap, "+caps +h -caps -h") == "+left -left"
  expect play(keymap, "+h +caps -h -caps") == "+h -h"
}

test "a key that's bound to layer 0 does nothing" {
  expect play(keymap, "+d +h -h -d +caps +d +h -h") == "+h -h +left -left"
}
