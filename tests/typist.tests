// Plays scripts of typing. In a script, "+a" presses A, "-a" releases it, and "@50" says that what
// follows happens 50 ms after the start. "lost" is a loss. If a script begins with "oversleep", the
// timer never wakes the daemon.

import taphold { Binding, Combination, Effect, KeyCode, KeyEvent, Timing }
import ./daemon { Action, Call, Input, Timer, calls_for }

pub const timing = Timing { tap_time: 200ms, chord_time: 40ms }
pub const slow_chords = Timing { tap_time: 30ms, chord_time: 80ms }

// These two are the same as in hosts/c/daemon/keymap.h.
pub const daemon_timing = Timing { ..timing, typing_time: 150ms, repeat_time: 120ms }

pub const daemon_keymap: List<Binding> = [
  Binding { keys: [code("f")], trigger: :held, effect: :key(code("ctrl")) },
  Binding { keys: [code("j")], trigger: :held, effect: :key(code("rctrl")) },
  Binding {
    keys: [code("d")],
    trigger: :held,
    effect: :key(code("shift")),
    works_while_typing: true,
  },
  Binding {
    keys: [code("k")],
    trigger: :held,
    effect: :key(code("rshift")),
    works_while_typing: true,
  },
  Binding { keys: [code("s"), code("d")], trigger: :held, effect: :key(code("alt")) },
  Binding { keys: [code("j"), code("k")], effect: :key(code("esc")), works_while_typing: true },
  Binding { keys: [code("space")], trigger: :held, effect: :layer(1) },
  Binding { layer: 1, keys: [code("h")], effect: :key(code("left")) },
  Binding { layer: 1, keys: [code("j")], effect: :key(code("down")) },
  Binding { layer: 1, keys: [code("k")], effect: :key(code("up")) },
  Binding { layer: 1, keys: [code("l")], effect: :key(code("right")) },
  Binding { layer: 1, keys: [code("u")], effect: combination("shift", "9") },
  Binding { layer: 1, keys: [code("i")], effect: combination("shift", "0") },
  Binding { layer: 1, keys: [code("z")], effect: combination("ctrl", "z") },
]

const codes: Map<Text, KeyCode> = Map.of_pairs([
  ("esc", 1),
  ("9", 10),
  ("0", 11),
  ("tab", 15),
  ("q", 16),
  ("w", 17),
  ("t", 20),
  ("u", 22),
  ("i", 23),
  ("ctrl", 29),
  ("a", 30),
  ("s", 31),
  ("d", 32),
  ("f", 33),
  ("h", 35),
  ("j", 36),
  ("k", 37),
  ("l", 38),
  ("shift", 42),
  ("z", 44),
  ("c", 46),
  ("v", 47),
  ("rshift", 54),
  ("alt", 56),
  ("space", 57),
  ("caps", 58),
  ("rctrl", 97),
  ("ralt", 100),
  ("home", 102),
  ("up", 103),
  ("left", 105),
  ("right", 106),
  ("down", 108),
  ("meta", 125),
])

pub fn code(name: Str) -> KeyCode { codes.get(name) else panic("no key has that name") }

pub fn combination(modifier: Str, key: Str) -> Effect {
  :combination(Combination { modifier: code(modifier), key: code(key) })
}

fn name_of(key: KeyCode) -> Text {
  for name, known in codes {
    if known == key { return name }
  }

  panic("that key has no name")
}

fn parse_script(script: Str) -> List<Input> {
  var inputs = List<Input>(), time = Moment.epoch()
  for word in script.words() {
    if word.strip_prefix("@") is some(ms) {
      time = Moment.from_ms(ms.to_int() else panic("a time is a number"))
      inputs.push(Input { action: :wait, time })
    } else {
      inputs.push(Input { action: parse_action(word), time })
    }
  }

  inputs
}

fn parse_action(word: Str) -> Action {
  if word == "lost" { return :loss }
  if word.starts_with("+") { :press(code(word[1..])) } else { :release(code(word[1..])) }
}

fn show_event(event: KeyEvent) -> Text {
  sign = if event.motion == :press { "+" } else { "-" }
  "{sign}{name_of(event.key)}"
}

fn show_calls(calls: [Call]) -> Text {
  var words = List<Text>(), last_sent = Moment.epoch()
  for call in calls {
    for event in call.output.events {
      if replace(edit last_sent, call.time) != call.time { words.push("@{call.time.ms()}") }
      words.push(show_event(event))
    }
  }

  words.join(" ")
}

// Returns what the virtual keyboard gets and when, as a script.
pub fn play(bindings: [Binding], script: Str, times: Timing = timing) -> Text {
  timer: Timer = if script.starts_with("oversleep") { :broken } else { :punctual }
  show_calls(calls_for(bindings, times, parse_script(script.trim_prefix("oversleep")), timer))
}

// Plays a script with the daemon's timing, and its keymap along with any `extra` bindings.
pub fn play_daemon(script: Str, extra: [Binding] = []) -> Text {
  play(daemon_keymap + extra, script, daemon_timing)
}
