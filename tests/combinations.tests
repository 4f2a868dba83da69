import taphold { Binding }
import ./typist { code, combination, play_daemon }

// These need no layer, which keeps the scripts short.
const plain: List<Binding> = [
  Binding { keys: [code("u")], effect: combination("shift", "9") },
  Binding { keys: [code("i")], effect: combination("shift", "0") },
  Binding { keys: [code("z")], effect: combination("ctrl", "z") },
]

const copy_if_held = Binding { keys: [code("c")], trigger: :held, effect: combination("ctrl", "c") }

test "a combination stays down for as long as its real key" {
  expect play_daemon("+space @250 +u @900 -u @950 -space") == "@250 +shift +9 @900 -9 -shift"
}

test "a combination that was held back is sent whole" {
  expect play_daemon("+space @60 +z @100 -z @150 -space") == "@150 +ctrl +z -z -ctrl"
}

test "a modifier that's already held applies too, or is shared" {
  expect play_daemon("+shift @50 +space @300 +i @350 -i @400 -space @500 -shift")
    == "+shift @300 +0 @350 -0 @500 -shift"
  expect play_daemon("+shift @50 +space @300 +z @350 -z @400 -space @500 -shift")
    == "+shift @300 +ctrl +z @350 -z -ctrl @500 -shift"
}

test "a parenthesis starts a run, and undo doesn't" {
  expect play_daemon("+space @250 +u @290 -u @300 -space @340 +f @700 -f")
    == "@250 +shift +9 @290 -9 -shift @340 +f @700 -f"
  expect play_daemon("+space @250 +z @290 -z @300 -space @340 +f @700 -f")
    == "@250 +ctrl +z @290 -z -ctrl @540 +ctrl @700 -ctrl"
}

test "a parenthesis needs a pause after a word" {
  too_soon = "+a @60 -a @100 +space @400 +u @450 -u @500 -space"
  expect play_daemon(too_soon) == too_soon
  expect play_daemon("+a @60 -a @150 +space @400 +u @450 -u @500 -space")
    == "+a @60 -a @400 +shift +9 @450 -9 -shift"
}

test "a combination outlasts its layer, but its modifier stays off the letter that's rolled next" {
  expect play_daemon("+space @250 +u @270 -space @300 +a @320 -u @380 -a")
    == "@250 +shift +9 @300 -9 -shift +a @380 -a"
}

test "a held key can be a combination, and is still itself if tapped" {
  expect play_daemon("+c @300 -c", [copy_if_held]) == "@200 +ctrl +c @300 -c -ctrl"
  expect play_daemon("+c @80 -c", [copy_if_held]) == "@80 +c -c"
}

test "a held chord can be a combination" {
  chord = Binding {
    keys: [code("q"), code("w")],
    trigger: :held,
    effect: combination("alt", "tab"),
  }

  expect play_daemon("+q @20 +w @400 -q @420 -w", [chord]) == "@220 +alt +tab @400 -tab -alt"
}

test "a combination can be a tap, and so be repeated" {
  undo = Binding { keys: [code("f")], effect: combination("ctrl", "z") }
  expect play_daemon("+f @80 -f @150 +f @700 -f", [undo])
    == "@80 +ctrl +z -z -ctrl @150 +ctrl +z @700 -z -ctrl"
}

test "a combination's modifier is shared, whichever holder comes or goes first" {
  expect play_daemon("+shift +u @50 -shift @90 -u", plain) == "+shift +9 @90 -9 -shift"
  expect play_daemon("+u @20 +shift @50 -u @90 -shift", plain) == "+shift +9 @50 -9 @90 -shift"
  expect play_daemon("+u @20 +i @50 -u @90 -i", plain) == "+shift +9 @20 +0 @50 -9 @90 -0 -shift"
}

test "a combination's key is struck again if it's already down" {
  expect play_daemon("+9 @20 +u @50 -9 @90 -u", plain) == "+9 @20 +shift -9 +9 @90 -9 -shift"
}

test "a combination's key stays down if another key holds it too" {
  expect play_daemon("+9 @200 +space @450 +u @500 -u @600 -9 @700 -space")
    == "+9 @450 +shift -9 +9 @500 -shift @600 -9"
}

test "a combination comes up at once, even while a later key is ambiguous" {
  expect play_daemon("+z @300 +f @320 -z @340 -f", plain) == "+ctrl +z @320 -z -ctrl @340 +f -f"
}

test "a loss releases a combination" {
  expect play_daemon("+u @50 lost", plain) == "+shift +9 @50 -9 -shift"
}

test "a combination is text only if its key is, with no modifier on it but Shift" {
  script = "+u -u +f @999"
  expect play_daemon(script, [Binding { ..plain[0], effect: combination("rshift", "9") }])
    == "+rshift +9 -9 -rshift +f"
  expect play_daemon(script, [Binding { ..plain[0], effect: combination("shift", "tab") }])
    == "+shift +tab -tab -shift @200 +ctrl"
  expect play_daemon(script, [Binding { ..plain[0], effect: combination("caps", "a") }])
    == "+caps +a -a -caps @200 +ctrl"
  expect play_daemon("+alt +u -u -alt +f @999", plain) == "+alt +shift +9 -9 -shift -alt @200 +ctrl"
}

test "a combination that's rolled into a key ends first, and doesn't delay it" {
  expect play_daemon("+u @50 +a @90 -u @120 -a", plain) == "+shift +9 @50 -9 -shift +a @120 -a"
  expect play_daemon("+z @50 +w @90 -z @120 -w", plain) == "+ctrl +z @50 -z -ctrl +w @120 -w"
  expect play_daemon("+u @50 +alt @90 -u", plain) == "+shift +9 @50 -9 -shift +alt"
}

test "a combination that's rolled into another keeps its modifier to itself" {
  expect play_daemon("+u @50 +z @90 -u @120 -z", plain)
    == "+shift +9 @50 -9 -shift +ctrl +z @120 -z -ctrl"
  expect play_daemon("+u +i @50 +a", plain) == "+shift +9 +0 @50 -0 -9 -shift +a"
}

test "a roll from a combination is still one if both keys were held back" {
  expect play_daemon("+d @50 +z @100 +w @220 -z", plain) == "@200 +shift +ctrl +z -z -ctrl +w"
}

test "a key that ends Control+Z is text, and starts a run" {
  expect play_daemon("+z @50 +a @100 +f @999", plain) == "+ctrl +z @50 -z -ctrl +a @100 +f"
}

test "a combination isn't ended by a layer, or by a key that has its modifier anyway" {
  layer = Binding { keys: [code("caps")], effect: :layer(1) }
  expect play_daemon("+u @50 +caps @90 +h", plain + [layer]) == "+shift +9 @90 -9 -shift +left"
  expect play_daemon("+shift +u @50 +a @70 -shift @90 +t", plain)
    == "+shift +9 @50 +a @90 -9 -shift +t"
}

test "a combination that was deliberately held stays down, and its modifier acts on later keys" {
  expect play_daemon("+u @199 +a @300 -u", plain) == "+shift +9 @199 -9 -shift +a"
  expect play_daemon("+u @200 +a @300 -u", plain) == "+shift +9 @200 +a @300 -9 -shift"
  expect play_daemon("+c @50 +a @300 -c", [copy_if_held]) == "@200 +ctrl +c +a @300 -c -ctrl"
}

test "a held combination's modifier only acts on the keys that are sent before it comes up" {
  expect play_daemon("+c @50 +w @80 -w @120 -c", [copy_if_held]) == "@120 +ctrl +c -c -ctrl +w -w"
  expect play_daemon("+c @50 +w @80 -w @220 -c", [copy_if_held])
    == "@200 +ctrl +c +w -w @220 -c -ctrl"
}

test "a combination that has ended early isn't released again" {
  expect play_daemon("+u @50 +a @60 +i @90 -u @120 -i", plain)
    == "+shift +9 @50 -9 -shift +a @60 +shift +0 @120 -0 -shift"
}
