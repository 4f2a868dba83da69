// A plain version that reads a finished session with hindsight, so it has no queue and no timers.

import random
import taphold { Binding, Effect, KeyCode, KeyEvent, Timing }
import ./sessions {
  Input, any_effects, gaps, modifiers, pick, presses_in, random_keymap, random_session, run,
  timings,
}

// What an application gets: a key, and the modifiers that were down with it.
data Keypress { key: KeyCode, modifiers: List<KeyCode> }

// `down` and `up` are indexes into the session.
data Span { key: KeyCode, down: Int, up: Int }
data Held { effect: Effect, up: Int }

fn spans_of(inputs: [Input]) -> List<Span> {
  presses_in(inputs).map(((down, key)) => {
    length = inputs[down..].find_where(later => later.lifts(key)) else panic("it's stuck")
    Span { key, down, up: down + length }
  })
}

fn first_up(spans: [Span]) -> Int { spans.map(span => span.up).min() else panic("no spans") }

fn matches(binding: Binding, timing: Timing, spans: [Span], inputs: [Input]) -> Bool {
  own = spans.first_items(binding.keys.size)
  if own.map(span => span.key).sorted() != binding.keys.sorted() { return false }

  up = first_up(own)
  all_down = inputs[own[own.size - 1].down].time
  together = inputs[up].time - all_down
  if own.size > 1 {
    needed = if binding.trigger == :held { timing.tap_time } else { timing.chord_time }
    return all_down - inputs[own[0].down].time < timing.chord_time and together >= needed
  }

  inner = spans[1..].filter(span => span.down < up)
  binding.trigger == :pressed
    or together >= timing.tap_time
    or (not inner.is_empty() and inner.all(span => span.up < up))
}

fn expected_keypresses(bindings: [Binding], timing: Timing, inputs: [Input]) -> List<Keypress> {
  var spans = spans_of(inputs), held = List<Held>(), keypresses = List<Keypress>()
  while spans.first() is some(first) {
    effects = held.filter(each => each.up > first.down).map(each => each.effect)
    candidates = bindings
      .filter(binding => binding.layer == 0 or effects.has(:layer(binding.layer)))
      .filter(binding => matches(binding, timing, spans, inputs))
    best = candidates.max_by(each => (each.keys.size, each.layer, each.trigger == :held))
      else Binding { keys: [first.key], effect: :key(first.key) }

    if best.effect is :key(key) and not modifiers.has(key) {
      keypresses.push(Keypress {
        key,
        modifiers: modifiers.filter(each => effects.has(:key(each))),
      })
    }

    held.push(Held { effect: best.effect, up: first_up(spans[..best.keys.size]) })
    spans.remove_range(0, best.keys.size)
  }

  keypresses
}

fn keypresses_in(events: [KeyEvent]) -> List<Keypress> {
  var down = Set<KeyCode>(), keypresses = List<Keypress>()
  for event in events {
    if event.motion == :release {
      down.swap_remove(event.key)
    } else if modifiers.has(event.key) {
      down.add(event.key)
    } else {
      keypresses.push(Keypress { key: event.key, modifiers: down.keys().sorted() })
    }
  }

  keypresses
}

test "applications get the keys and modifiers that hindsight says" (seed: Int) {
  var rng = random.new(seed)
  for _ in 0..40 {
    timing = pick(edit rng, timings)
    steps = gaps(timing)
    bindings = random_keymap(edit rng, any_effects)
    inputs = random_session(edit rng, steps[..4 + rng.below(steps.size - 3)])  // Some are fast.
    sent = run(bindings, timing, inputs, :punctual)
    expect keypresses_in(sent) == expected_keypresses(bindings, timing, inputs)
  }
}
