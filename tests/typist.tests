// Plays the daemon's part. In a script, "+a" presses A, "-a" releases it, and "@50" says that what
// follows happens 50 ms after the start. "unplug" releases every key, and after "oversleep" the
// timer never wakes the daemon.

import taphold { Binding, KeyCode, KeyEvent, Output, Resolver, Timing }

pub const timing = Timing { tap_time: 200ms, chord_time: 40ms }
pub const slow_chords = Timing { tap_time: 30ms, chord_time: 80ms }

const codes: Map<Text, KeyCode> = Map.of_pairs([
  ("esc", 1),
  ("ctrl", 29),
  ("a", 30),
  ("s", 31),
  ("d", 32),
  ("f", 33),
  ("h", 35),
  ("j", 36),
  ("k", 37),
  ("l", 38),
  ("shift", 42),
  ("c", 46),
  ("alt", 56),
  ("space", 57),
  ("caps", 58),
  ("home", 102),
  ("left", 105),
  ("down", 108),
])

pub fn code(name: Str) -> KeyCode { codes.get(name) else panic("no key has that name") }

fn name_of(key: KeyCode) -> Text {
  for name, known in codes {
    if known == key { return name }
  }

  panic("that key has no name")
}

fn parse_event(word: Str) -> KeyEvent {
  KeyEvent { key: code(word[1..]), motion: if word.starts_with("+") { :press } else { :release } }
}

fn show_event(event: KeyEvent) -> Text {
  sign = if event.motion == :press { "+" } else { "-" }
  "{sign}{name_of(event.key)}"
}

type Daemon {
  resolver: Resolver,
  now: Moment = Moment.epoch(),
  deadline: Moment? = none,
  has_timer: Bool = true,
  last_sent: Moment = Moment.epoch(),
  words: List<Text> = [],
}

fn Daemon.send(edit self, output: Output) {
  @deadline = output.deadline
  for event in output.events {
    if replace(edit @last_sent, @now) != @now { @words.push("@{@now.ms()}") }
    @words.push(show_event(event))
  }
}

fn Daemon.sleep_until(edit self, time: Moment) {
  while @has_timer and @deadline is some(deadline) and deadline <= time {
    @now = deadline
    output = @resolver.advance(deadline)
    @send(output)
  }

  @now = time
}

// Returns what the virtual keyboard gets and when, as a script.
pub fn play(bindings: [Binding], script: Str, times: Timing = timing) -> Text {
  var daemon = Daemon { resolver: Resolver.new(bindings, times) }
  for word in script.words() {
    if word.strip_prefix("@") is some(ms) {
      daemon.sleep_until(Moment.from_ms(ms.to_int() else panic("a time is a number")))
    } else if word == "oversleep" {
      daemon.has_timer = false
    } else if word == "unplug" {
      output = daemon.resolver.release_all(daemon.now)
      daemon.send(output)
    } else {
      event = parse_event(word)
      output = daemon.resolver.push(event.key, event.motion, daemon.now)
      daemon.send(output)
    }
  }

  daemon.words.join(" ")
}
