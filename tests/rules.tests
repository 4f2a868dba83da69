// Tries each rule in NOTES.md on whole sessions, looking only at what goes in and what comes out.

import random
import taphold { Binding, Combination, KeyCode, KeyEvent, Timing }
import ./daemon { Input }
import ./sessions {
  Keypress, any_keymap, combinations, gaps, keypresses_in, letters, modes, modifiers, pick,
  play_session, presses_in, random_keymap, random_session, random_timing, run, shift,
  simple_effects,
}

fn typed(events: [KeyEvent]) -> List<KeyCode> {
  events.filter(event => event.motion == :press and letters.has(event.key)).map(event => event.key)
}

fn pressed_letters(inputs: [Input]) -> List<KeyCode> {
  presses_in(inputs).map(((_, key)) => key).filter(key => letters.has(key))
}

test "every press gets one release, even if time goes backward" (seed: Int) {
  var rng = random.new(seed)
  for _ in 0..160 {
    timing = random_timing(edit rng)
    bindings = any_keymap(edit rng)
    inputs = random_session(edit rng, gaps(timing) + [-250ms])
    var down = Set<KeyCode>()
    for event in run(bindings, timing, inputs, :punctual) {
      expect if event.motion == :press { down.add(event.key) } else { down.swap_remove(event.key) }
    }

    expect down.is_empty()
  }
}

// Letters that double as modifiers and layers may be missing, but nothing else may differ.
test "letters come out in the order they were pressed" (seed: Int) {
  var rng = random.new(seed)
  for _ in 0..80 {
    timing = random_timing(edit rng)
    bindings = random_keymap(edit rng, modes, [])
    inputs = random_session(edit rng, gaps(timing))
    pressed = pressed_letters(inputs)
    sent = typed(run(bindings, timing, inputs, :punctual))

    var matched = 0
    for key in pressed {
      if sent.get(matched) == key { matched += 1 }
    }

    expect matched == sent.size
    bound = bindings.flat_map(binding => binding.keys)
    expect sent.filter(key => not bound.has(key)) == pressed.filter(key => not bound.has(key))
  }
}

data Press { key: KeyCode, time: Moment }

// Types with up to four keys down at once. They come up in the order that they went down, and each
// within the tap time.
fn rolling_session(edit rng: random.Rng, timing: Timing) -> List<Input> {
  var inputs = List<Input>(), down = List<Press>(), time = Moment.epoch()
  while inputs.size < 40 or not down.is_empty() {
    key = pick(edit rng, letters)
    time += pick(edit rng, gaps(timing))
    is_overdue = down.any(press => time - press.time >= timing.tap_time)
    if is_overdue or inputs.size >= 40 or down.any(press => press.key == key) {
      oldest = down.remove(0)
      time = min(time, oldest.time + timing.tap_time - 1us)
      inputs.push(Input { action: :release(oldest.key), time })
    } else {
      inputs.push(Input { action: :press(key), time })
      down.push(Press { key, time })
    }
  }

  inputs
}

test "rolled typing gives exactly its letters, and no modifier" (seed: Int) {
  var rng = random.new(seed)
  for _ in 0..80 {
    timing = random_timing(edit rng)
    inputs = rolling_session(edit rng, timing)
    sent = run(random_keymap(edit rng, modes, []), timing, inputs, :punctual)
    expect typed(sent) == pressed_letters(inputs)
    expect not sent.any(event => modifiers.has(event.key))
  }
}

// Whether a binding gives up one key of the base layout, so that it's like a real Shift or Fn.
fn dedicates_key(binding: Binding) -> Bool {
  binding.layer == 0
    and binding.keys.size == 1
    and binding.trigger == :pressed
    and modes.has(binding.effect)
}

test "rolled typing presses no modifier, even where it's taken for a chord" (seed: Int) {
  var rng = random.new(seed)
  for _ in 0..80 {
    timing = random_timing(edit rng)
    bindings =
      random_keymap(edit rng, modes, simple_effects).filter(binding => not dedicates_key(binding))
    sent = run(bindings, timing, rolling_session(edit rng, timing), :punctual)
    expect not sent.any(event => modifiers.has(event.key))
  }
}

test "in rolled typing, no key has a modifier but its own combination's" (seed: Int) {
  var rng = random.new(seed)
  for _ in 0..80 {
    timing = random_timing(edit rng)
    bindings = any_keymap(edit rng).filter(binding => not dedicates_key(binding))
    sent = run(bindings, timing, rolling_session(edit rng, timing), :punctual)
    for press in keypresses_in(sent) {
      expect press.modifiers.is_empty()
        or combinations.any(both => both.key == press.key and press.modifiers == [both.modifier])
    }
  }
}

test "a combination's key never goes down without its modifier" (seed: Int) {
  var rng = random.new(seed)
  for _ in 0..80 {
    timing = random_timing(edit rng)
    bindings = any_keymap(edit rng)
    inputs = random_session(edit rng, gaps(timing) + [-250ms])
    for press in keypresses_in(run(bindings, timing, inputs, :punctual)) {
      for both in combinations[..3] {
        if press.key == both.key { expect press.modifiers.has(both.modifier) }
      }
    }
  }
}

// Plays a session, and returns just the presses that `release_all` sent once nothing more was due.
// A late timer makes those decisions in a call of its own.
fn typed_by_losses(bindings: [Binding], timing: Timing, inputs: [Input]) -> List<Keypress> {
  var events = List<KeyEvent>(), found = List<Keypress>()
  for call in play_session(bindings, timing, inputs, :late) {
    if call.input is some(at) and inputs[at].action == :loss {
      found.extend(keypresses_in(events + call.output.events)[keypresses_in(events).size..])
    }

    events.extend(call.output.events)
  }

  found
}

test "a key that's typed by a loss has no modifier but Shift or its own" (seed: Int) {
  var rng = random.new(seed)
  for _ in 0..80 {
    timing = random_timing(edit rng)
    bindings = any_keymap(edit rng)
    inputs = random_session(edit rng, gaps(timing) + [-250ms])
    for press in typed_by_losses(bindings, timing, inputs) {
      for modifier in press.modifiers {
        own = Combination { modifier, key: press.key }
        expect modifier == shift or bindings.any(binding => binding.effect == :combination(own))
      }
    }
  }
}

test "an early or missed timer changes nothing" (seed: Int) {
  var rng = random.new(seed)
  for _ in 0..160 {
    timing = random_timing(edit rng)
    bindings = any_keymap(edit rng)
    inputs = random_session(edit rng, gaps(timing))
    sent = run(bindings, timing, inputs, :punctual)
    expect run(bindings, timing, inputs, :restless) == sent
    expect run(bindings, timing, inputs, :broken) == sent
  }
}
