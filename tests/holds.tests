import taphold { Binding, Output, Resolver }
import ./typist { code, play, play_daemon, slow_chords, timing }

pub const keymap: List<Binding> = [
  Binding { keys: [code("f")], trigger: :held, effect: :key(code("ctrl")) },
  Binding { keys: [code("j")], trigger: :held, effect: :key(code("ctrl")) },
  Binding { keys: [code("d")], trigger: :held, effect: :key(code("shift")) },
  Binding { keys: [code("caps")], effect: :key(code("esc")) },
  Binding { keys: [code("caps")], trigger: :held, effect: :key(code("alt")) },
  Binding { keys: [code("space")], trigger: :held, effect: :layer(1) },
  Binding { layer: 1, keys: [code("j")], effect: :key(code("down")) },
]

test "a tap is a letter, sent as soon as the key comes up" {
  expect play(keymap, "+f @199 -f @999") == "@199 +f -f"
  expect play(keymap, "+caps @80 -caps") == "@80 +esc -esc"
}

test "a key that's down for the tap time is a modifier" {
  expect play(keymap, "+f @200 -f") == "@200 +ctrl -ctrl"
  expect play(keymap, "+caps @300 +c @350 -caps @360 -c") == "@200 +alt @300 +c @350 -alt @360 -c"
  expect play(keymap, "+f @50 +c @250 -f -c") == "@200 +ctrl +c @250 -ctrl -c"
}

test "a hold doesn't wait for a chord time that's longer" {
  expect play(keymap, "+f @29 -f", slow_chords) == "@29 +f -f"
  expect play(keymap, "+f @50 -f", slow_chords) == "@30 +ctrl @50 -ctrl"
}

test "a quick hold around a whole stroke is a modifier" {
  expect play(keymap, "+f @40 +c @90 -c @120 -f") == "@120 +ctrl +c -c -ctrl"
  expect play(keymap, "+f +d +c -c -d -f") == "+ctrl +shift +c -c -shift -ctrl"
}

test "a quick shortcut on two holds needs them to come up in the opposite order" {
  expect play_daemon("+f @20 +d @120 +t @150 -t @180 -f @190 -d")
    == "@180 +f -f @190 +shift +t -t -shift"
  expect play_daemon("+f @20 +d @120 +t @150 -t @180 -d @190 -f")
    == "@190 +ctrl +shift +t -t -shift -ctrl"
}

test "a roll is two letters" {
  expect play(keymap, "+f @40 +c @199 -f @400 -c") == "@199 +f -f +c @400 -c"
  expect play(keymap, "+f @40 +d @90 -f @120 -d") == "@90 +f -f @120 +d -d"
}

test "a roll is still typing when it has a whole stroke inside" {
  expect play(keymap, "+f +a +c -c -f -a") == "+f -f +a +c -c -a"
  expect play(keymap, "+f +c -c +a -f -a") == "+f -f +c -c +a -a"
}

test "a letter can roll into a real modifier" {
  expect play(keymap, "+f +shift -f +a -a -shift") == "+f -f +shift +a -a -shift"
}

test "a letter can roll into a hold" {
  expect play(keymap, "+f @40 +d @90 -f @300 +c -c -d") == "@90 +f -f @240 +shift @300 +c -c -shift"
}

test "a letter's release doesn't wait behind an ambiguous key" {
  expect play(keymap, "+a @90 +f @100 -a @500") == "+a @100 -a @290 +ctrl"
}

test "a modifier's release waits for the key that was pressed under it" {
  expect play(keymap, "+shift @50 +f @70 -shift @80 +a @99 -f") == "+shift @99 +f -f -shift +a"
  expect play(keymap, "+d @250 +f @270 -d @299 -f") == "@200 +shift @299 +f -f -shift"
}

test "two keys can hold one modifier" {
  expect play(keymap, "+f +j @300 -f +c -c @400 -j") == "@200 +ctrl @300 +c -c @400 -ctrl"
}

test "a held layer covers the keys that waited for it, and overrides their holds" {
  expect play(keymap, "+space @50 +j @600 -space @700 -j") == "@200 +down @700 -down"
  expect play(keymap, "+space +j -j -space +j -j") == "+down -down +j -j"
  expect play(keymap, "+space +j -space -j") == "+space -space +j -j"
}

test "a waiting key keeps the layer that it was pressed in" {
  expect play(keymap, "+space @300 +d +j -space -j +j -j -d")
    == "@300 +shift +down -down +j -j -shift"
}

test "an event with an earlier time than the last isn't lost" {
  expect play(keymap, "@500 +f +a @20 -f -a") == "@20 +f -f +a -a"
}

test "a hold that the timer has decided isn't undone by a release with an earlier time" {
  expect play(keymap, "+f @50 +c @200 @199 -f -c") == "@200 +ctrl +c @199 -ctrl -c"
}

test "the deadline is the end of the tap time, until the key is decided" {
  var resolver = Resolver.new(keymap, timing)
  waiting = Output { events: [], deadline: Moment.from_ms(1200) }
  expect resolver.push(code("f"), :press, Moment.from_ms(1000)) == waiting
  expect resolver.push(code("f"), :press, Moment.from_ms(1100)) == waiting
  expect resolver.advance(Moment.from_ms(1200) - 1us) == waiting
  expect resolver.advance(Moment.from_ms(1200)).deadline is none
}

test "a release after a missed deadline sends what a punctual timer would have" {
  expect play(keymap, "+a @50 +f @400 -a") == "+a @250 +ctrl @400 -a"
  expect play(keymap, "oversleep +a @50 +f @400 -a") == "+a @400 +ctrl -a"
}
