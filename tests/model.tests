// A plain version that reads a finished session with hindsight, so it has no queue and no timers.

import random
import taphold { Binding, Effect, KeyCode, KeyEvent, Timing }
import ./sessions {
  Input, any_effects, gaps, letters, modifiers, outputs_of, presses_in, random_keymap,
  random_session, random_timing, run,
}

// What an application gets: a key, and the modifiers that were down before it.
data Keypress { key: KeyCode, modifiers: List<KeyCode> }

// `down` and `up` are indexes into the session.
data Span { key: KeyCode, down: Int, up: Int }
data Held { effect: Effect, down: Int, up: Int }

fn spans_of(inputs: [Input]) -> List<Span> {
  presses_in(inputs).map(((down, key)) => {
    length = inputs[down..].find_where(later => later.lifts(key)) else panic("it's stuck")
    Span { key, down, up: down + length }
  })
}

fn first_up(spans: [Span]) -> Int { spans.map(span => span.up).min() else panic("no spans") }

fn matches(binding: Binding, timing: Timing, spans: [Span], inputs: [Input]) -> Bool {
  own = spans.first_items(binding.keys.size)
  if own.map(span => span.key).sorted() != binding.keys.sorted() { return false }

  up = first_up(own)
  all_down = inputs[own[own.size - 1].down].time
  together = inputs[up].time - all_down
  if own.size > 1 {
    needed = if binding.trigger == :held { timing.tap_time } else { timing.chord_time }
    return all_down - inputs[own[0].down].time < timing.chord_time and together >= needed
  }

  inner = spans[1..].filter(span => span.down < up)
  binding.trigger == :pressed
    or together >= timing.tap_time
    or (inputs[up].action != :unplug and not inner.is_empty() and inner.all(span => span.up < up))
}

fn is_plain(binding: Binding) -> Bool { binding.keys.size == 1 and binding.trigger == :pressed }

// Whether the input at `to` is soon enough after the one at `from`, with no unplugging between.
fn is_soon(inputs: [Input], from: Int, to: Int, limit: Duration) -> Bool {
  limit != 0s
    and inputs[to].time < inputs[from].time + limit
    and not inputs[from..to].any(input => input.action == :unplug)
}

// Returns what each key or chord meant, in the order they were pressed.
fn meanings(bindings: [Binding], timing: Timing, inputs: [Input]) -> List<Held> {
  var spans = spans_of(inputs), held = List<Held>()
  var last_text: Span? = none, last_tap: Span? = none
  while spans.first() is some(first) {
    is_in_run =
      last_text is some(text) and is_soon(inputs, text.down, first.down, timing.typing_time)
    is_repeat = last_tap is some(tap)
      and tap.key == first.key
      and is_soon(inputs, tap.up, first.down, timing.repeat_time)

    effects = held.filter(each => each.up > first.down).map(each => each.effect)
    candidates = bindings
      .filter(binding => binding.layer == 0 or effects.has(:layer(binding.layer)))
      .filter(binding => not is_in_run or binding.works_while_typing or is_plain(binding))
      .filter(binding => not is_repeat or binding.keys != [first.key] or is_plain(binding))
      .filter(binding => matches(binding, timing, spans, inputs))
    best = candidates.max_by(each => (each.keys.size, each.layer, each.trigger == :held))
      else Binding { keys: [first.key], effect: :key(first.key) }

    // In these sessions, the letters are the only text, and Control is the only modifier but Shift.
    is_text = letters.any(letter => best.effect == :key(letter)) and not effects.has(:key(29))
    last_text = if is_text { spans[best.keys.size - 1] } else { none }
    is_tap = is_plain(best) and best.effect is :key(key) and not modifiers.has(key)
    last_tap = if is_tap { first } else { none }

    held.push(Held { effect: best.effect, down: first.down, up: first_up(spans[..best.keys.size]) })
    spans.remove_range(0, best.keys.size)
  }

  held
}

// The virtual keys that are meant to be down just after an input.
fn down_after(held: [Held], at: Int) -> Set<KeyCode> {
  var down = Set<KeyCode>()
  for each in held {
    if each.effect is :key(key) and each.down <= at < each.up { down.add(key) }
  }

  down
}

fn expected_keypresses(held: [Held]) -> List<Keypress> {
  held.filter_map(each => {
    :key(key) = each.effect else return none
    down = down_after(held, each.down - 1)
    under = modifiers.filter(modifier => down.has(modifier))
    if under.has(key) { none } else { some(Keypress { key, modifiers: under }) }
  })
}

fn keypresses_in(events: [KeyEvent]) -> List<Keypress> {
  var down = Set<KeyCode>(), keypresses = List<Keypress>()
  for event in events {
    if event.motion == :release {
      down.swap_remove(event.key)
    } else {
      keypresses.push(Keypress { key: event.key, modifiers: down.keys().sorted() })
      if modifiers.has(event.key) { down.add(event.key) }
    }
  }

  keypresses
}

data Trial { timing: Timing, bindings: List<Binding>, inputs: List<Input> }

fn random_trial(edit rng: random.Rng) -> Trial {
  timing = random_timing(edit rng)
  steps = gaps(timing)
  bindings = random_keymap(edit rng, any_effects)
  inputs = random_session(edit rng, steps[..4 + rng.below(steps.size - 3)])  // Some are all fast.
  Trial { timing, bindings, inputs }
}

test "applications get the keys and modifiers that hindsight says" (seed: Int) {
  var rng = random.new(seed)
  for _ in 0..80 {
    Trial { timing, bindings, inputs } = random_trial(edit rng)
    sent = run(bindings, timing, inputs, :punctual)
    expect keypresses_in(sent) == expected_keypresses(meanings(bindings, timing, inputs))
  }
}

test "a virtual key is down for as long as hindsight says" (seed: Int) {
  var rng = random.new(seed)
  for _ in 0..80 {
    Trial { timing, bindings, inputs } = random_trial(edit rng)
    held = meanings(bindings, timing, inputs)
    var down = Set<KeyCode>()
    for at, output in outputs_of(bindings, timing, inputs, :punctual) {
      for event in output.events {
        if event.motion == :press { down.add(event.key) } else { down.swap_remove(event.key) }
      }

      // While a press is held back, it's missing, and a modifier may be waiting for it.
      meant = down_after(held, at)
      expect down.all(key => meant.has(key) or modifiers.has(key))
      if output.deadline is none { expect down == meant }
    }
  }
}
