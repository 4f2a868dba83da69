// Plays the daemon's part. In a script, "+a" presses A and "-a" releases it.

import taphold { Binding, KeyCode, KeyEvent, Motion, Resolver }

const codes: Map<Text, KeyCode> = Map.of_pairs([
  ("esc", 1),
  ("ctrl", 29),
  ("a", 30),
  ("s", 31),
  ("d", 32),
  ("f", 33),
  ("h", 35),
  ("j", 36),
  ("k", 37),
  ("l", 38),
  ("shift", 42),
  ("c", 46),
  ("alt", 56),
  ("space", 57),
  ("caps", 58),
  ("home", 102),
  ("left", 105),
  ("down", 108),
])

pub fn code(name: Str) -> KeyCode { codes.get(name) else panic("no key has that name") }

fn name_of(key: KeyCode) -> Text {
  for name, known in codes {
    if known == key { return name }
  }

  panic("that key has no name")
}

fn parse_event(word: Str) -> KeyEvent {
  KeyEvent { key: code(word[1..]), motion: if word.starts_with("+") { :press } else { :release } }
}

fn show_event(event: KeyEvent) -> Text {
  sign = if event.motion == :press { "+" } else { "-" }
  "{sign}{name_of(event.key)}"
}

// Returns what the virtual keyboard gets, as a script.
pub fn play(bindings: [Binding], script: Str) -> Text {
  var resolver = Resolver.new(bindings), words = List<Text>()
  for word in script.words() {
    event = parse_event(word)
    words += resolver.push(event.key, event.motion).events.map(show_event)
  }

  words.join(" ")
}
