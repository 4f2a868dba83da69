// Fast typing on the home row, where most keys have to be held back. test/c/library_test.c times a
// million such letters, with this keymap.

import sim
import taphold { Binding, Resolver }
import ./typist { code, play, timing }

const keymap: List<Binding> = [
  Binding { keys: [code("f")], trigger: :held, effect: :key(code("ctrl")) },
  Binding { keys: [code("d")], trigger: :held, effect: :key(code("shift")) },
  Binding { keys: [code("s"), code("d")], trigger: :held, effect: :key(code("alt")) },
]

test "each rolled letter that's held back is typed when it comes up" {
  expect play(keymap, "+a @30 +s @50 -a @60 +d @80 -s @90 +f @110 -d @120 +a @140 -f @170 -a")
    == "+a @50 -a @80 +s -s @110 +d -d @140 +f -f +a @170 -a"
}

test "a loss in the middle of a roll types the rest of it" {
  expect play(keymap, "+a @30 +s @50 -a @60 +d @80 -s @90 +f @100 lost")
    == "+a @50 -a @80 +s -s @100 +d -d +f -f"
}

test "keys that start like a roll but stay down are a chord, timed from the later press" {
  expect play(keymap, "+s @30 +d @260 +a @280 -a @300 -s @310 -d")
    == "@230 +alt @260 +a @280 -a @300 -alt"
}

test "a roll becomes a hold at exactly the tap time" {
  expect play(keymap, "+f @30 +a @199 -f @230 -a") == "@199 +f -f +a @230 -a"
  expect play(keymap, "+f @30 +a @200 -f @230 -a") == "@200 +ctrl +a -ctrl @230 -a"
}

// Every call looks at the oldest waiting key again, and `push` does so twice.
test "looking again at a key that's held back allocates nothing" {
  var resolver = Resolver.new(keymap, timing)
  for name in each("f", "d", "s", "s d", "f a").words() {
    _ = resolver.push(code(name), :press, Moment.epoch())
  }

  soon = Moment.from_ms(20)
  expect sim.bytes_allocated(() => { _ = resolver.advance(soon) }) == 0
  expect resolver.advance(soon).deadline is not none
}
