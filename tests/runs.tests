import taphold { Binding, KeyCode, KeyEvent, Motion, Output, Resolver }
import ./typist { code, daemon_keymap, daemon_timing, play, play_daemon }

test "a space that stays down around a letter is typed at once, with no deadline" {
  steps: List<(Text, Motion, Int)> = [
    ("a", :press, 0),
    ("a", :release, 60),
    ("space", :press, 100),
    ("t", :press, 130),
    ("t", :release, 180),
    ("space", :release, 200),
  ]

  var resolver = Resolver.new(daemon_keymap, daemon_timing)
  for (name, motion, ms) in steps {
    expect resolver.push(code(name), motion, Moment.from_ms(ms))
      == Output { events: [KeyEvent { key: code(name), motion }], deadline: none }
  }
}

test "a typing time of zero makes no runs, even if time goes backward" {
  expect play(daemon_keymap, "+a @60 -a @100 +space @130 +t @180 -t @200 -space")
    == "+a @60 -a @200 +t -t"
  expect play(daemon_keymap, "@500 +a -a @0 +f @300 -f") == "@500 +a -a @200 +ctrl @300 -ctrl"
}

test "exactly the typing time is too late" {
  in_run = "+i @60 -i @149 +f @180 +t @230 -t @250 -f"
  expect play_daemon(in_run) == in_run
  expect play_daemon("+i @60 -i @150 +f @180 +t @230 -t @250 -f")
    == "+i @60 -i @250 +ctrl +t -t -ctrl"
}

test "a time that goes backward is soon enough for a run" {
  expect play_daemon("@500 +a -a @0 +f @300 -f") == "@500 +a -a @0 +f @300 -f"
}

test "a marked Shift works in a run, and its capital carries the run on" {
  expect play_daemon("+a @60 -a @100 +d @160 +h @210 -h @240 -d @280 +f @600 -f")
    == "+a @60 -a @240 +shift +h -h -shift @280 +f @600 -f"
}

test "one shortcut can follow another at once" {
  expect play_daemon("+f @60 +c @100 -c @120 -f @160 +f @200 +v @240 -v @260 -f")
    == "@120 +ctrl +c -c -ctrl @260 +ctrl +v -v -ctrl"
}

test "in a run, a key waits only for the bindings that are marked" {
  expect play_daemon("+a @60 -a @100 +j @120 +k @200 -j @210 -k") == "+a @60 -a @160 +esc @200 -esc"
  expect play_daemon("+a @60 -a @100 +j @400 -j") == "+a @60 -a @140 +j @400 -j"
  expect play_daemon("+a @60 -a @100 +s @120 +d @400 -s @410 -d")
    == "+a @60 -a @100 +s @320 +shift @400 -s @410 -shift"
}

test "a key that was held back starts a run if it turns out to be text" {
  expect play_daemon("+f @50 +space @90 -f @120 +h @160 -h @180 -space")
    == "@90 +f -f +space @120 +h @160 -h @180 -space"
  expect play_daemon("+f @50 +space @300 +h -h -space -f") == "@200 +ctrl @300 +left -left -ctrl"
}

test "a run is measured between the presses, whenever they're decided" {
  expect play_daemon("+f @149 +j @199 -f @500 -j") == "@199 +f -f +j @500 -j"
  expect play_daemon("+f @140 -f @150 +j @500 -j") == "@140 +f -f @350 +rctrl @500 -rctrl"
}

test "after a chord that types text, a run is measured from its last key" {
  chord = Binding { keys: [code("c"), code("v")], effect: :key(code("t")) }
  expect play_daemon("+c @30 +v @179 +f @999", [chord]) == "@70 +t @179 +f"
  expect play_daemon("+c @30 +v @180 +f @999", [chord]) == "@70 +t @380 +ctrl"
}

test "a run goes by what came out, and not by the real key" {
  caps = Binding { keys: [code("caps")], effect: :key(code("t")) }
  expect play_daemon("+caps +f @999", [caps]) == "+t +f"
  expect play_daemon("+a +caps +f @999", [Binding { ..caps, effect: :layer(each(0, 1)) }])
    == "+a @200 +ctrl"
  expect play_daemon("+space @300 +a +h +f @999") == "@300 +a +left @500 +ctrl"
}

test "a run passes over a layer's hold, and the mark gives no precedence" {
  alt = Binding { layer: 1, keys: [code("d")], trigger: :held, effect: :key(code("alt")) }
  expect play_daemon("+space @300 +a +d @999", [alt]) == "@300 +a @500 +shift"
  expect play_daemon("+space @300 +d @999", [alt]) == "@500 +alt"
}

test "an ignored press or release neither ends a run nor extends it" {
  expect play_daemon("+shift +a @50 +shift -left @100 +f @999") == "+shift +a @100 +f"
  expect play_daemon("+a @100 +a @150 +f @999") == "+a @350 +ctrl"
}

test "a loss ends a run, even if it types a key itself, or none is down" {
  expect play_daemon("+a @50 lost @100 +f @400 -f") == "+a @50 -a @300 +ctrl @400 -ctrl"
  expect play_daemon("+j @50 lost @100 +f @400 -f") == "@50 +j -j @300 +ctrl @400 -ctrl"
  expect play_daemon("+a -a @50 lost @100 +f @400 -f") == "+a -a @300 +ctrl @400 -ctrl"
}

test "a key that was pressed before a loss is still in its run" {
  expect play_daemon("+j +f +c -c -f +a @50 lost") == "@50 +j -j +f -f +c -c +a -a"
}

// Whether a key that can be held is typed at once, after these have gone down.
fn starts_run(keys: [KeyCode]) -> Bool {
  hold = Binding { keys: [999], trigger: :held, effect: :layer(1) }
  var resolver = Resolver.new([hold], daemon_timing) catch _ { panic("the keymap is good") }
  for key in keys { _ = resolver.push(key, :press, Moment.epoch()) }
  resolver.push(999, :press, Moment.epoch()).deadline is none
}

test "just the text keys start a run, and under no modifier but Shift" {
  for number in 0..768 {
    key = KeyCode(number)
    expect starts_run([key])
      == (2 <= key <= 57 and key is not 14 | 15 | 28 | 29 | 42 | 54 | 55 | 56)
    expect starts_run([key, code("a")]) == (key is not 29 | 56 | 58 | 97 | 100 | 125 | 126)
  }
}
