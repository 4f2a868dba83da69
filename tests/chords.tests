import taphold { Binding }
import ./typist { code, play, slow_chords }

const keymap: List<Binding> = [
  Binding { keys: [code("j"), code("k")], effect: :key(code("esc")) },
  Binding { keys: [code("j"), code("k"), code("l")], effect: :key(code("home")) },
  Binding { keys: [code("j")], trigger: :held, effect: :key(code("shift")) },
  Binding { keys: [code("d"), code("f")], trigger: :held, effect: :key(code("ctrl")) },
  Binding { keys: [code("s"), code("space")], effect: :layer(1) },
  Binding { layer: 1, keys: [code("j"), code("k")], effect: :key(code("down")) },
  Binding { layer: 1, keys: [code("h")], effect: :key(code("left")) },
]

test "keys that go down together and stay down are a chord, in either order" {
  expect play(keymap, each("+j @39 +k @99 -j -k", "+k @39 +j @99 -j -k")) == "@79 +esc @99 -esc"
}

test "a chord ends when one key comes up, and that key can be typed again" {
  expect play(keymap, "+j +k @90 -k @100 +k @150 -j @160 -k") == "@40 +esc @90 -esc @140 +k @160 -k"
}

test "part of a chord is typed when the chord time ends, or when it comes up" {
  expect play(keymap, "+k @99 -k") == "@40 +k @99 -k"
  expect play(keymap, "+k @10 -k") == "@10 +k -k"
  expect play(keymap, "+l @10 +k @99") == "@40 +l @50 +k"
}

test "a roll through a chord's keys is typing" {
  expect play(keymap, "+j @40 +k @120 -j @150 -k") == "@120 +j -j +k @150 -k"
  expect play(keymap, "+j @20 +k @59 -j @99 -k") == "@59 +j -j @60 +k @99 -k"
}

test "a key that's tapped twice isn't a chord, even if time goes backward" {
  expect play(keymap, "+j +d -d +d @100 -j -d") == "@100 +j -j +d -d +d -d"
  expect play(keymap, "@500 +j +d -d @0 +d @700") == "@700 +shift +d -d +d"
  expect play(keymap, "@500 +j @0 +d @300 -d @10 +d @700") == "@700 +shift +d -d +d"
}

test "another key's press breaks up a chord, and its release doesn't" {
  expect play(keymap, "+k +a +j @99 -k -a -j") == "+k +a @99 -k -a +j -j"
  expect play(keymap, "+a +k -a +j @99 -k -j") == "+a -a @40 +esc @99 -esc"
}

test "the longest chord wins" {
  expect play(keymap, "+j +k @30 +l @99 -j -k -l") == "@70 +home @99 -home"
}

test "a chord keeps its place among letters" {
  expect play(keymap, "+a +j +k @10 +c @99") == "+a @40 +esc +c"
}

test "a chord is a modifier only after the tap time" {
  expect play(keymap, "+d @20 +f @300 +c -c -d -f") == "@220 +ctrl @300 +c -c -ctrl"
  expect play(keymap, "+d @20 +f @219 -d -f") == "@219 +d -d +f -f"
  expect play(keymap, "+d +f @50 +c @99 -c -d -f") == "@99 +d -d +f +c -c -f"
}

test "a held chord needs just the tap time, even if the chord time is longer" {
  expect play(keymap, "+d @79 +f @108 -d -f", slow_chords) == "@108 +d -d +f -f"
  expect play(keymap, "+d @79 +f @129 -d -f", slow_chords) == "@109 +ctrl @129 -ctrl"
}

test "a pressed chord needs the whole chord time, even if the tap time is shorter" {
  expect play(keymap, "+k +j @50 -k @99 -j", slow_chords) == "@50 +k -k @80 +shift @99 -shift"
  expect play(keymap, "+k +j @99 -k -j", slow_chords) == "@80 +esc @99 -esc"
}

test "a key that may start a chord isn't a hold until the chord is ruled out" {
  expect play(keymap, "+j @50 -j", slow_chords) == "@50 +shift -shift"
  expect play(keymap, "+j @99 -j", slow_chords) == "@80 +shift @99 -shift"
}

test "a press with an earlier time than the last doesn't turn a roll into a held chord" {
  expect play(keymap, "@500 +d @300 +f @520 -d -f") == "@520 +d -d +f -f"
}

test "a chord can hold a layer, and a layer can have chords" {
  expect play(keymap, "+s +space @50 +j +k @99 -s @150 -j") == "@90 +down @150 -down"
}

test "a roll can't reach a modifier through a chord's layer" {
  chord = Binding { keys: [code("s"), code("d")], effect: :layer(1) }
  control = Binding { layer: 1, keys: [code("f")], effect: :key(code("ctrl")) }
  roll = "+s @30 +d @60 +f @75 -s @90 +c @100 -d @120 -f @150 -c"
  expect play([chord, control], roll) fails :chord_needs_hold(0)
  expect play([Binding { ..chord, trigger: :held }, control], roll)
    == "@75 +s -s +d +f @90 +c @100 -d @120 -f @150 -c"
}

test "a chord that had to wait still ends at its first release" {
  expect play(keymap, "+j +s +space @50 +h -h -space +h -s -h @300")
    == "@200 +shift +left -left +h -h"
}

test "a chord's letter comes up at once, even while a later key is ambiguous" {
  expect play(keymap, "+j +k @50 +d @60 -k @99") == "@40 +esc @60 -esc @90 +d"
}

test "a chord that stayed down long enough isn't held back again if time goes backward" {
  expect play(keymap, "@500 +j @0 +d +f @300 -f @10 +a -j") == "@10 +j -j +ctrl -ctrl +a"
}
