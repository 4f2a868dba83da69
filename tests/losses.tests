// What becomes of the keys that are still held back when everything is released.

import ./typist { play_daemon }

test "a key on its way to a second modifier is typed without the first" {
  expect play_daemon(each("+f @250 +d @300 unplug", "+f @250 +d @280 -f @300 unplug"))
    == "@200 +ctrl @300 -ctrl +d -d"
}

test "a real Control comes off every key that's held back" {
  expect play_daemon("+ctrl @250 +d @270 +w @290 -w @300 unplug") == "+ctrl @300 -ctrl +d -d +w -w"
}

test "a hold that was due is still made" {
  expect play_daemon("+f @250 +d @450 unplug") == "@200 +ctrl @450 +shift -shift -ctrl"
  expect play_daemon("oversleep +f @100 +w @250 unplug") == "@250 +ctrl +w -w -ctrl"
}

test "Shift stays on a key that's held back" {
  expect play_daemon("+shift @250 +f @300 unplug") == "+shift @300 +f -f -shift"
}

test "a layer still applies, and a combination has its own modifier" {
  expect play_daemon("+space @250 +f @260 +z @300 unplug") == "@300 +f -f +ctrl +z -z -ctrl"
}
