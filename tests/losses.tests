// What becomes of the keys that are still held back at a loss, when everything is released.

import taphold { Binding }
import ./holds
import ./typist { code, combination, play, play_daemon }

test "a loss releases every key and layer" {
  expect play(holds.keymap, "+f +space @300 +j @400 lost @500 -f +j -j")
    == "@200 +ctrl @300 +down @400 -down -ctrl @500 +j -j"
}

test "a loss types what was waiting, and doesn't make a shortcut of it" {
  expect play(holds.keymap, "+a +f +c -a @50 lost @999") == "+a -a @50 +f -f +c -c"
}

test "a loss doesn't finish a quick hold around a whole stroke" {
  expect play(holds.keymap, "+f +c -c @50 lost") == "@50 +f -f +c -c"
  expect play(holds.keymap, "+space +j -j @50 lost") == "@50 +space -space +j -j"
}

test "a loss keeps a quick hold that the typist had finished" {
  expect play(holds.keymap, "+f +d +c -c -d +a @50 lost") == "@50 +f -f +shift +c -c -shift +a -a"
}

test "a loss after a missed deadline sends what a punctual timer would have" {
  expect play(holds.keymap, "+a @50 +f @400 lost") == "+a @250 +ctrl @400 -ctrl -a"
  expect play(holds.keymap, "oversleep +a @50 +f @400 lost") == "+a @400 +ctrl -ctrl -a"
}

test "a key on its way to a second modifier is typed without the first" {
  expect play_daemon(each("+f @250 +d @300 lost", "+f @250 +d @280 -f @300 lost"))
    == "@200 +ctrl @300 -ctrl +d -d"
}

test "a real Control comes off every key that's held back" {
  expect play_daemon("+ctrl @250 +d @270 +w @290 -w @300 lost") == "+ctrl @300 -ctrl +d -d +w -w"
}

test "a hold that was due is still made" {
  expect play_daemon("+f @250 +d @450 lost") == "@200 +ctrl @450 +shift -shift -ctrl"
  expect play_daemon("oversleep +f @100 +w @250 lost") == "@250 +ctrl +w -w -ctrl"
}

test "Shift stays on a key that's held back" {
  expect play_daemon("+shift @250 +f @300 lost") == "+shift @300 +f -f -shift"
}

test "a layer still applies, and a combination has its own modifier" {
  expect play_daemon("+space @250 +f @260 +z @300 lost") == "@300 +f -f +ctrl +z -z -ctrl"
}

test "every modifier but Shift comes off, whichever side it's on" {
  name = each("ctrl", "rctrl", "alt", "caps")
  expect play_daemon("+rshift +{name} @250 +f @300 lost")
    == "+rshift +{name} @300 -{name} +f -f -rshift"
}

test "Meta and the right Alt come off newest first, and a Meta that was held back is tapped" {
  expect play_daemon("+meta @10 +ralt @250 +f @300 lost")
    == "+meta @10 +ralt @300 -ralt -meta +f -f"
  expect play_daemon("+f @50 +meta @80 lost") == "@80 +f -f +meta -meta"
}

test "a chord's modifier comes off, and so does a held combination's" {
  expect play_daemon("+s +d @250 +f @300 lost") == "@200 +alt @300 -alt +f -f"

  copy_key = Binding { keys: [code("c")], trigger: :held, effect: combination("ctrl", "c") }
  expect play_daemon("+c @250 +f @300 lost", [copy_key]) == "@200 +ctrl +c @300 -c -ctrl +f -f"
}

test "a modifier that was itself held back is tapped by itself" {
  expect play_daemon("+d +ctrl +w @50 lost") == "@50 +d -d +ctrl -ctrl +w -w"
  expect play_daemon("+d +tab +f +w -w -f @50 lost") == "@50 +d -d +tab -tab +ctrl -ctrl +w -w"
}

test "a combination that's held back has no other modifier" {
  expect play_daemon("+alt +space @250 +f @260 +z @300 lost")
    == "+alt @300 -alt +f -f +ctrl +z -z -ctrl"
}

test "a letter that loses its Control is text, so it starts a run" {
  expect play_daemon("+ctrl @250 +d +space +h -h -space @300 lost")
    == "+ctrl @300 -ctrl +d -d +space -space +h -h"
}
