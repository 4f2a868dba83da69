import taphold { Binding, Timing }
import ./typist { code, daemon_keymap, daemon_timing, play, play_daemon }

// With runs turned off, only a repeat can keep a key from being held.
fn play_repeats(script: Str, extra: [Binding] = []) -> Text {
  play(daemon_keymap + extra, script, Timing { ..daemon_timing, typing_time: 0s })
}

test "a repeat passes over even a marked hold, but exactly the repeat time is too late" {
  expect play_daemon("+k @80 -k @199 +k @900 -k") == "@80 +k -k @239 +k @900 -k"
  expect play_daemon("+k @80 -k @200 +k @900 -k") == "@80 +k -k @400 +rshift @900 -rshift"
}

test "a time that goes backward is soon enough for a repeat, unless the repeat time is zero" {
  script = "@500 +f -f @0 +f @300 -f"
  expect play_repeats(script) == "@500 +f -f @0 +f @300 -f"
  expect play(daemon_keymap, script) == "@500 +f -f @200 +ctrl @300 -ctrl"
}

test "a repeat can itself be repeated, however long it was down" {
  expect play_repeats("+space @80 -space @100 +space @900 -space @1019 +space @2000 -space")
    == "@80 +space -space @100 +space @900 -space @1019 +space @2000 -space"
}

test "a letter that a run kept down can be repeated" {
  script = "+a @100 +f @900 -f @1000 +f @2000 -f"
  expect play_daemon(script) == script
}

test "a tap under a modifier can be repeated" {
  expect play_repeats("+alt +f -f +f @999") == "+alt +f -f +f"
}

test "a tap that's bound to another key can be repeated, unless that's a modifier or a layer" {
  tap = Binding { keys: [code("f")], effect: :key(code("esc")) }
  script = "+f -f +f @999"
  expect play_repeats(script, [tap]) == "+esc -esc +esc"
  expect play_repeats(script, [Binding { ..tap, effect: :key(code("alt")) }])
    == "+alt -alt @200 +ctrl"
  expect play_repeats(script, [Binding { ..tap, effect: :layer(1) }]) == "@200 +ctrl"
}

test "a hold or a chord isn't a tap, even if it types a letter" {
  hold = Binding { keys: [code("c")], trigger: :held, effect: :key(code("t")) }
  expect play_repeats("+c @300 -c +c @999", [hold]) == "@200 +t @300 -t @500 +t"

  chord = Binding { keys: [code("c"), code("f")], effect: :key(code("t")) }
  expect play_repeats("+c +f @50 -c -f +f @999", [chord]) == "@40 +t @50 -t @250 +ctrl"
}

test "a repeat is of the same real key, with no other press between" {
  expect play_repeats("+f -f +a -a +f @999") == "+f -f +a -a @200 +ctrl"
  expect play_repeats("+c -c +f @999", [Binding { keys: [code("c")], effect: :key(code("f")) }])
    == "+f -f @200 +ctrl"
}

test "a repeat is measured from the tap's own release" {
  expect play_repeats("+a +f -f @100 -f -a @120 +f @999") == "+a +f -f @100 -a @320 +ctrl"
  expect play_repeats("+a +f -f +f -a @900 -f +f @1999") == "+a +f -f +f -a @900 -f +f"
}

test "an ignored press doesn't come between a tap and its repeat" {
  expect play_repeats("+a +f -f +a +f @999") == "+a +f -f +f"
}

test "a tap that was still held back can be repeated" {
  expect play_repeats("+d @50 +f -f +f @999") == "@200 +shift +f -f +f"
}

test "a repeat can start a chord, unless a run passes that over" {
  expect play_repeats("+j -j +j +k @999") == "+j -j @40 +esc"
  expect play_repeats("+d -d +d +s @999") == "+d -d @200 +alt"
  expect play_daemon("+d -d +d +s @999") == "+d -d +d +s"
}

test "a loss ends any chance of a repeat" {
  expect play_repeats(each("+f -f lost +f @999", "+f lost +f @999")) == "+f -f @200 +ctrl"
  expect play_repeats("+f -f +f lost -f +f @999") == "+f -f +f -f @200 +ctrl"
}
