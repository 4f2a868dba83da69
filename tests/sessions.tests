// Makes random keymaps and typing, and runs them through the library.

import random
import taphold { Binding, Combination, Effect, KeyCode, KeyEvent, Resolver, Timing }
import ./daemon { Action, Call, Input, Timer, calls_for }
import ./typist

// There are few keys, so that chords, holds and layers often collide.
pub const letters: List<KeyCode> = [30, 31, 32, 33]
pub const modifiers: List<KeyCode> = [29, 42]
const real_shift: KeyCode = 42
pub const modes: List<Effect> = [:key(29), :key(42), :layer(1), :layer(2), :layer(255)]
pub const any_effects: List<Effect> = modes + [:key(30), :key(31), :key(1), :layer(0)]

// The first three have keys that nothing else sends.
pub const combinations: List<Combination> = [
  Combination { modifier: 42, key: 10 },
  Combination { modifier: 42, key: 11 },
  Combination { modifier: 29, key: 44 },
  Combination { modifier: 29, key: 33 },
]

// The chord time may be shorter than the tap time, longer or the same.
const timings: List<Timing> = [
  typist.timing,
  typist.slow_chords,
  Timing { tap_time: 40ms, chord_time: 40ms },
]

pub fn random_timing(edit rng: random.Rng) -> Timing {
  var timing = pick(edit rng, timings)
  if rng.below(2) == 0 { return timing }

  timing.typing_time = pick(edit rng, [0ms, 20ms, 40ms, 150ms, 300ms])
  timing.repeat_time = pick(edit rng, [0ms, 20ms, 40ms, 120ms, 300ms])
  timing
}

// Returns pauses between events, shortest first, with some on each side of every time that's set.
pub fn gaps(timing: Timing) -> List<Duration> {
  around = [timing.chord_time, timing.tap_time, timing.typing_time, timing.repeat_time]
    .filter(time => time > 0s)
    .flat_map(time => [time - 1ms, time - 1us, time])
  (around + [0ms, 0ms, 1us, 1ms, 10ms, 20ms, 2 * timing.chord_time]).sorted()
}

// Returns the index and the key of each press, leaving out those of a key that was already down.
pub fn presses_in(inputs: [Input]) -> List<(Int, KeyCode)> {
  var presses = List<(Int, KeyCode)>(), down = Set<KeyCode>()
  for at, input in inputs {
    down.retain(key => not input.lifts(key))
    if input.action is :press(key) and down.add(key) { presses.push((at, key)) }
  }

  presses
}

pub fn pick<T: Copy>(edit rng: random.Rng, choices: [T]) -> T { choices[rng.below(choices.size)] }

// A binding that's pressed has one of `pressed_effects`, and there are none if that's empty.
pub fn random_keymap(edit rng: random.Rng, pressed_effects: [Effect]) -> List<Binding> {
  var bindings = List<Binding>()
  for _ in 0..rng.below(20) {
    var keys = copy letters
    rng.shuffle(edit keys)
    keys.truncate(pick(edit rng, [1, 1, 1, 1, 2, 2, 2, 3, 4]))
    if rng.below(10) == 0 { keys[0] = real_shift }
    layer = pick(edit rng, [u8(0), 0, 0, 1, 2, 255])
    var binding = if pressed_effects.is_empty() or rng.below(2) == 0 {
      Binding { layer, keys, trigger: :held, effect: pick(edit rng, modes) }
    } else {
      Binding { layer, keys, effect: pick(edit rng, pressed_effects) }
    }

    binding.works_while_typing = rng.below(3) == 0
    _ = Resolver.new(bindings + [binding], typist.timing) catch _ { continue }
    bindings.push(binding)
  }

  bindings
}

// A keymap with every kind of effect, except that half of them have no combination.
pub fn any_keymap(edit rng: random.Rng) -> List<Binding> {
  var bindings = random_keymap(edit rng, any_effects)
  if rng.below(2) == 0 { return bindings }

  for at in 0..bindings.size {
    if rng.below(2) == 0 { continue }

    var changed = copy bindings
    changed[at].effect = :combination(pick(edit rng, combinations))
    _ = Resolver.new(changed, typist.timing) catch _ { continue }
    bindings = changed
  }

  bindings
}

// Presses and releases letters at random, in some sessions with a real Shift, and ends with all of
// them up. Now and then there's a loss, or a key repeats its last motion.
pub fn random_session(edit rng: random.Rng, steps: [Duration]) -> List<Input> {
  keys = if rng.below(3) == 0 { letters + [real_shift] } else { letters }
  var inputs = List<Input>(), down = Set<KeyCode>(), time = Moment.epoch()
  while inputs.size < 48 or not down.is_empty() {
    key = pick(edit rng, if inputs.size < 48 { keys } else { down.keys() })
    time += pick(edit rng, steps)
    action: Action = match rng.below(20) {
      0 => :loss
      1 => if down.has(key) { :press(key) } else { :release(key) }
      else => if down.has(key) { :release(key) } else { :press(key) }
    }

    input = Input { action, time }
    down.retain(each => not input.lifts(each))
    if action is :press(_) { down.add(key) }
    inputs.push(input)
  }

  inputs
}

// What an application gets: a key, and the modifiers that were down before it.
pub data Keypress { key: KeyCode, modifiers: List<KeyCode> }

pub fn keypresses_in(events: [KeyEvent]) -> List<Keypress> {
  var down = Set<KeyCode>(), keypresses = List<Keypress>()
  for event in events {
    if event.motion == :release {
      down.swap_remove(event.key)
    } else {
      keypresses.push(Keypress { key: event.key, modifiers: down.keys().sorted() })
      if modifiers.has(event.key) { down.add(event.key) }
    }
  }

  keypresses
}

// A session ends with every key up, so nothing may be held back after it.
pub fn play_session(
  bindings: [Binding],
  timing: Timing,
  inputs: [Input],
  timer: Timer,
) -> List<Call> {
  calls = calls_for(bindings, timing, inputs, timer)
  expect calls[calls.size - 1].output.deadline is none
  calls
}

pub fn run(bindings: [Binding], timing: Timing, inputs: [Input], timer: Timer) -> List<KeyEvent> {
  play_session(bindings, timing, inputs, timer).flat_map(call => call.output.events)
}
