// A plain version that reads a finished session with hindsight, so it has no queue and no timers.

import random
import taphold { Binding, Effect, KeyCode, Timing }
import ./daemon { Input }
import ./sessions {
  Keypress, any_keymap, control, escape, gaps, keypresses_in, modifiers, play_session, presses_in,
  random_session, random_timing, run,
}

// `down` and `up` are indexes into the session.
data Span { key: KeyCode, down: Int, up: Int }

// It's decided just before the input at `sent`. If it's a combination that ends early, `ended_by`
// is the press that ends it.
data Held { effect: Effect, is_hold: Bool, down: Int, up: Int, sent: Int, ended_by: Int? = none }

// Whether it acts on a later press. A combination has to be down still when that one is sent, and
// Control doesn't act on one that's only sent because of a loss.
fn Held.acts_on(self, later: Held, inputs: [Input]) -> Bool {
  if @effect == :key(control) and inputs[later.sent - 1].action == :loss { return false }
  if @effect is not :combination(_) { return @up > later.down }
  @up >= later.sent and not @has_ended_by(later.down)
}

fn Held.has_ended_by(self, at: Int) -> Bool { @ended_by is some(press) and press <= at }

// The virtual keys that an effect presses, in order.
fn keys_of(effect: Effect) -> List<KeyCode> {
  match effect {
    :key(key) => [key]
    :layer(_) => []
    :combination(both) => [both.modifier, both.key]
  }
}

fn spans_of(inputs: [Input]) -> List<Span> {
  presses_in(inputs).map(((down, key)) => {
    length = inputs[down..].find_where(later => later.lifts(key)) else panic("it's stuck")
    Span { key, down, up: down + length }
  })
}

fn first_up(spans: [Span]) -> Int { spans.map(span => span.up).min() else panic("no spans") }

fn matches(binding: Binding, timing: Timing, spans: [Span], inputs: [Input]) -> Bool {
  own = spans.first_items(binding.keys.size)
  if own.map(span => span.key).sorted() != binding.keys.sorted() { return false }

  up = first_up(own)
  all_down = inputs[own[own.size - 1].down].time
  together = inputs[up].time - all_down
  if own.size > 1 {
    needed = if binding.trigger == :held { timing.tap_time } else { timing.chord_time }
    return all_down - inputs[own[0].down].time < timing.chord_time and together >= needed
  }

  inner = spans[1..].filter(span => span.down < up)
  binding.trigger == :pressed
    or together >= timing.tap_time
    or (inputs[up].action != :loss and not inner.is_empty() and inner.all(span => span.up < up))
}

// Whether a binding could still go either way when the input at `at` comes.
fn is_open(binding: Binding, timing: Timing, spans: [Span], inputs: [Input], at: Int) -> Bool {
  own = spans.first_items(binding.keys.size).filter(span => span.down < at)
  if is_plain(binding) or own.any(span => span.up < at or not binding.keys.has(span.key)) {
    return false
  }

  start = inputs[own[0].down].time
  if own.size < binding.keys.size { return inputs[at].time - start < timing.chord_time }

  all_down = inputs[own[own.size - 1].down].time
  needed = if binding.trigger == :held { timing.tap_time } else { timing.chord_time }
  all_down - start < timing.chord_time and inputs[at].time - all_down < needed
}

fn rank(binding: Binding) -> (Int, u8, Bool) {
  (binding.keys.size, binding.layer, binding.trigger == :held)
}

fn is_plain(binding: Binding) -> Bool { binding.keys.size == 1 and binding.trigger == :pressed }

// Whether the input at `to` is soon enough after the one at `from`, with no loss between.
fn is_soon(inputs: [Input], from: Int, to: Int, limit: Duration) -> Bool {
  limit != 0s
    and inputs[to].time < inputs[from].time + limit
    and not inputs[from..to].any(input => input.action == :loss)
}

// Ends the combinations that may be rolled into the next key, unless it has their modifier anyway.
fn end_rolled(edit held: List<Held>, next: Held, timing: Timing, inputs: [Input]) {
  var meant = keys_of(next.effect), rolled = List<Int>()
  if meant.is_empty() { return }

  for at, each in held {
    if not each.acts_on(next, inputs) { continue }

    is_early = inputs[next.down].time < inputs[each.down].time + timing.tap_time
    if each.effect is :combination(_) and not each.is_hold and is_early {
      rolled.push(at)
    } else {
      meant.extend(keys_of(each.effect))
    }
  }

  for at in rolled {
    if not meant.has(keys_of(held[at].effect)[0]) { held[at].ended_by = next.down }
  }
}

// Returns what each key or chord meant, in the order they were pressed.
fn meanings(bindings: [Binding], timing: Timing, inputs: [Input]) -> List<Held> {
  var spans = spans_of(inputs), held = List<Held>()
  var last_text: Span? = none, last_tap: Span? = none
  while spans.first() is some(first) {
    is_in_run =
      last_text is some(text) and is_soon(inputs, text.down, first.down, timing.typing_time)
    is_repeat = last_tap is some(tap)
      and tap.key == first.key
      and is_soon(inputs, tap.up, first.down, timing.repeat_time)

    effects = held.filter(each => each.up > first.down).map(each => each.effect)
    candidates = bindings
      .filter(binding => binding.layer == 0 or effects.has(:layer(binding.layer)))
      .filter(binding => not is_in_run or binding.works_while_typing or is_plain(binding))
      .filter(binding => not is_repeat or binding.keys != [first.key] or is_plain(binding))
    best = candidates.filter(binding => matches(binding, timing, spans, inputs)).max_by(rank)
      else Binding { keys: [first.key], effect: :key(first.key) }

    // It waits for the presses before it, and for the bindings that could win.
    rivals = candidates.filter(binding => rank(binding) >= rank(best))
    var sent = max(first.down + 1, held.last()?.sent else 0)
    while sent < inputs.size and rivals.any(rival => is_open(rival, timing, spans, inputs, sent)) {
      sent += 1
    }

    up = first_up(spans[..best.keys.size])
    next = Held { effect: best.effect, is_hold: best.trigger == :held, down: first.down, up, sent }
    end_rolled(edit held, next, timing, inputs)

    // In these sessions, every key but Escape and the modifiers is text, and Control is the only
    // modifier but Shift.
    own = keys_of(best.effect)
    types = own.last() is some(key) and not modifiers.has(key)
    has_control = own.has(control)
      or held.any(each => each.acts_on(next, inputs) and keys_of(each.effect).has(control))
    is_text = types and not own.has(escape) and not has_control
    last_text = if is_text { spans[best.keys.size - 1] } else { none }
    last_tap = if is_plain(best) and types { first } else { none }

    held.push(next)
    spans.remove_range(0, best.keys.size)
  }

  held
}

// The virtual keys that are meant to be down just after an input, if no combination ended early.
fn down_after(held: [Held], at: Int) -> Set<KeyCode> {
  Set.of(held.filter(each => each.down <= at < each.up).flat_map(each => keys_of(each.effect)))
}

fn expected_keypresses(held: [Held], inputs: [Input]) -> List<Keypress> {
  var keypresses = List<Keypress>()
  for at, each in held {
    var down = held[..at]
      .filter(earlier => earlier.acts_on(each, inputs))
      .flat_map(earlier => keys_of(earlier.effect))
    for key in keys_of(each.effect) {
      under = modifiers.filter(modifier => down.has(modifier))
      if not under.has(key) { keypresses.push(Keypress { key, modifiers: under }) }
      down.push(key)
    }
  }

  keypresses
}

data Trial { timing: Timing, bindings: List<Binding>, inputs: List<Input> }

fn random_trial(edit rng: random.Rng) -> Trial {
  timing = random_timing(edit rng)
  steps = gaps(timing)
  bindings = any_keymap(edit rng)
  inputs = random_session(edit rng, steps[..4 + rng.below(steps.size - 3)])  // Some are all fast.
  Trial { timing, bindings, inputs }
}

test "applications get the keys and modifiers that hindsight says" (seed: Int) {
  var rng = random.new(seed)
  for _ in 0..160 {
    Trial { timing, bindings, inputs } = random_trial(edit rng)
    sent = run(bindings, timing, inputs, :punctual)
    expect keypresses_in(sent) == expected_keypresses(meanings(bindings, timing, inputs), inputs)
  }
}

test "a virtual key is down for as long as hindsight says" (seed: Int) {
  var rng = random.new(seed)
  for _ in 0..160 {
    Trial { timing, bindings, inputs } = random_trial(edit rng)
    held = meanings(bindings, timing, inputs)
    var down = Set<KeyCode>()
    for call in play_session(bindings, timing, inputs, :punctual) {
      for event in call.output.events {
        if event.motion == :press { down.add(event.key) } else { down.swap_remove(event.key) }
      }

      at = call.input else continue

      // While a press is held back, it's missing, and a modifier may be waiting for it.
      meant = down_after(held, at)
      expect down.all(key => meant.has(key) or modifiers.has(key))
      if call.output.deadline is none {
        expect down == down_after(held.filter(each => not each.has_ended_by(at)), at)
      }
    }
  }
}
