// Makes random keymaps and typing, and runs them through the library.

import random
import taphold { Binding, Combination, Effect, KeyCode, KeyEvent, Resolver, Timing }
import ./daemon { Action, Call, Input, Timer, calls_for }
import ./typist { code }

pub const control: KeyCode = code("ctrl")
pub const shift: KeyCode = code("shift")
pub const escape: KeyCode = code("esc")

// There are few keys, so that chords, holds and layers often collide.
pub const letters: List<KeyCode> = [code("a"), code("s"), code("d"), code("f")]
pub const modifiers: List<KeyCode> = [control, shift]

// The first three have keys that nothing else sends.
pub const combinations: List<Combination> = [
  Combination { modifier: shift, key: code("9") },
  Combination { modifier: shift, key: code("0") },
  Combination { modifier: control, key: code("z") },
  Combination { modifier: control, key: code("f") },
]

pub const modes: List<Effect> = [:key(control), :key(shift), :layer(1), :layer(2), :layer(255)]

pub const simple_effects: List<Effect> =
  modes + [:key(code("a")), :key(code("s")), :key(escape), :layer(0)]

const combined_effects: List<Effect> = combinations.map(both => Effect.combination(both))

// Combinations are in this twice, so that they're about half of the choices.
const any_effects: List<Effect> = simple_effects + combined_effects + combined_effects

// The chord time may be shorter than the tap time, longer or the same.
const timings: List<Timing> = [
  typist.timing,
  typist.slow_chords,
  Timing { tap_time: 40ms, chord_time: 40ms },
]

pub fn random_timing(edit rng: random.Rng) -> Timing {
  var timing = pick(edit rng, timings)
  if rng.below(2) == 0 { return timing }

  timing.typing_time = pick(edit rng, [0ms, 20ms, 40ms, 150ms, 300ms])
  timing.repeat_time = pick(edit rng, [0ms, 20ms, 40ms, 120ms, 300ms])
  timing
}

// Returns pauses between events, shortest first, with some on each side of every time that's set.
pub fn gaps(timing: Timing) -> List<Duration> {
  around = [timing.chord_time, timing.tap_time, timing.typing_time, timing.repeat_time]
    .filter(time => time > 0s)
    .flat_map(time => [time - 1ms, time - 1us, time])
  (around + [0ms, 0ms, 1us, 1ms, 10ms, 20ms, 2 * timing.chord_time]).sorted()
}

// Returns the index and the key of each press, leaving out those of a key that was already down.
pub fn presses_in(inputs: [Input]) -> List<(Int, KeyCode)> {
  var presses = List<(Int, KeyCode)>(), down = Set<KeyCode>()
  for at, input in inputs {
    down.retain(key => not input.lifts(key))
    if input.action is :press(key) and down.add(key) { presses.push((at, key)) }
  }

  presses
}

pub fn pick<T: Copy>(edit rng: random.Rng, choices: [T]) -> T { choices[rng.below(choices.size)] }

// Each binding has one of the effects for its trigger. With no `pressed_effects`, all are held.
pub fn random_keymap(
  edit rng: random.Rng,
  held_effects: [Effect],
  pressed_effects: [Effect],
) -> List<Binding> {
  var bindings = List<Binding>()
  for _ in 0..rng.below(20) {
    var keys = copy letters
    rng.shuffle(edit keys)
    keys.truncate(pick(edit rng, [1, 1, 1, 1, 2, 2, 2, 3, 4]))
    if rng.below(10) == 0 { keys[0] = shift }
    layer = pick(edit rng, [u8(0), 0, 0, 1, 2, 255])
    var binding = if pressed_effects.is_empty() or rng.below(2) == 0 {
      Binding { layer, keys, trigger: :held, effect: pick(edit rng, held_effects) }
    } else {
      Binding { layer, keys, effect: pick(edit rng, pressed_effects) }
    }

    binding.works_while_typing = rng.below(3) == 0
    _ = Resolver.new(bindings + [binding], typist.timing) catch _ { continue }
    bindings.push(binding)
  }

  bindings
}

// A keymap with every kind of effect, except that half of them have no combination.
pub fn any_keymap(edit rng: random.Rng) -> List<Binding> {
  if rng.below(2) == 0 { return random_keymap(edit rng, modes, simple_effects) }
  random_keymap(edit rng, modes + combined_effects, any_effects)
}

// Presses and releases letters at random, in some sessions with a real Shift, and ends with all of
// them up. Now and then there's a loss, or a key repeats its last motion.
pub fn random_session(edit rng: random.Rng, steps: [Duration]) -> List<Input> {
  keys = if rng.below(3) == 0 { letters + [shift] } else { letters }
  var inputs = List<Input>(), down = Set<KeyCode>(), time = Moment.epoch()
  while inputs.size < 48 or not down.is_empty() {
    key = pick(edit rng, if inputs.size < 48 { keys } else { down.keys() })
    time += pick(edit rng, steps)
    action: Action = match rng.below(20) {
      0 => :loss
      1 => if down.has(key) { :press(key) } else { :release(key) }
      else => if down.has(key) { :release(key) } else { :press(key) }
    }

    input = Input { action, time }
    down.retain(each => not input.lifts(each))
    if action is :press(_) { down.add(key) }
    inputs.push(input)
  }

  inputs
}

// What an application gets: a key, and the modifiers that were down before it.
pub data Keypress { key: KeyCode, modifiers: List<KeyCode> }

pub fn keypresses_in(events: [KeyEvent]) -> List<Keypress> {
  var down = Set<KeyCode>(), keypresses = List<Keypress>()
  for event in events {
    if event.motion == :release {
      down.swap_remove(event.key)
    } else {
      keypresses.push(Keypress { key: event.key, modifiers: down.keys().sorted() })
      if modifiers.has(event.key) { down.add(event.key) }
    }
  }

  keypresses
}

// A session ends with every key up, so nothing may be held back after it.
pub fn play_session(
  bindings: [Binding],
  timing: Timing,
  inputs: [Input],
  timer: Timer,
) -> List<Call> {
  calls = calls_for(bindings, timing, inputs, timer)
  expect calls[calls.size - 1].output.deadline is none
  calls
}

pub fn run(bindings: [Binding], timing: Timing, inputs: [Input], timer: Timer) -> List<KeyEvent> {
  play_session(bindings, timing, inputs, timer).flat_map(call => call.output.events)
}
