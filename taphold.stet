// Rewrites a live stream of key events, so that comfortable keys double as modifiers. The caller
// keeps the keyboards and the clock.
//
// `push` adds a press to the waiting strokes, and `settle` works through those from the oldest.
// `decide_oldest` asks what it means, `start` presses its virtual keys, and `end_finished` releases
// them. The lines that begin with `claim`, `spec`, `prove` or `proof` never run.

pub module

part state, loss, claims, proofs/rolls

// A panic would abort the daemon, and take the keyboard with it.
must only panic explicitly

import ./gesture { Stamp, Stroke }
import ./history { Action, Input, are_latest, between_ticks, is_down_at, is_explained, may_mean }
import ./keymap { Keymap, Meaning }
import ./keys
import ./typing { Previous }
import ./virtual_keyboard { VirtualKeyboard, is_down_after, keys_typed }

pub type KeyCode = keys.KeyCode
pub type Motion = keys.Motion
pub type KeyEvent = keys.KeyEvent
pub type Layer = keymap.Layer
pub type Combination = keymap.Combination
pub type Effect = keymap.Effect
pub type Trigger = keymap.Trigger
pub type Binding = keymap.Binding
pub type Timing = keymap.Timing
pub type BadKeymap = keymap.BadKeymap

pub data Output {
  // Send these to the virtual keyboard, in order.
  events: List<KeyEvent>,

  // Call `advance` at this time, unless a key event comes first. It replaces any earlier deadline,
  // and is none if nothing is being held back.
  deadline: Moment?,
}

// Starts with every key up. A key that no binding matches stands for itself.
export fn Resolver.new(bindings: [Binding], timing: Timing) -> Resolver fails BadKeymap {
  claim if succeeds {
    result.keyboard.sent.is_empty() and result.real_down.is_empty() and result.presses().is_empty()
  }

  claim if succeeds { result.inputs.is_empty() }
  claim if succeeds {
    is_permutation(result.keymap.bindings, bindings) and result.keymap.timing == timing
  }

  Resolver { keymap: Keymap.new(bindings, timing) }
}

// Says why a keymap was refused, in words for its author.
export fn describe(problem: BadKeymap) -> Text { "{problem}" }

// Takes the real keyboard's next event, and the time when it happened. Times are in microseconds
// on any one clock. A press of a key that's already down is ignored, and so is a release of one
// that's up.
export fn Resolver.push(edit self, key: KeyCode, motion: Motion, time: Moment) -> Output {
  // **No stuck keys.**
  claim @keyboard.sent == old @keyboard.sent + result.events and @has_no_stuck_keys()
  claim @has_released_promptly()
  claim every other: KeyCode {
    @real_down.has(other)
      == if other == key { motion == :press } else { (old @real_down).has(other) }
  }

  // **Order.**
  spec is_new_press = motion == :press and not (old @real_down).has(key)
  claim @presses() == if is_new_press { old @presses() + [key] } else { old @presses() }
  claim @has_typed_in_order()
  claim identical(@keymap, old @keymap)

  // **Rolls are typing.**
  spec action = if motion == :release {
    Action.release(key)
  } else if is_new_press {
    Action.press(key)
  } else {
    Action.tick
  }

  claim @inputs == old @inputs + between_ticks(action, time)
  claim @has_only_meant_modifiers() and @follows(old self)

  // **No endless wait.**
  claim @is_timely(result.deadline, time)

  // **Letters stay letters.**
  claim @has_kept_letters()

  _ = @settle(time)  // The caller may have missed a deadline.

  match motion {
    :press => @record_press(key, time)
    :release => @record_release(key, time)
  }

  @advance(time)
}

// Makes the decisions that are due by `now`. Push every earlier event first. It's safe to call this
// early, late or often.
export fn Resolver.advance(edit self, now: Moment) -> Output {
  // **No stuck keys.**
  claim @keyboard.sent == old @keyboard.sent + result.events and @has_no_stuck_keys()
  claim @has_released_promptly()
  claim identical(@real_down, old @real_down)

  // **Order.**
  claim @presses() == old @presses() and @has_typed_in_order()
  claim identical(@keymap, old @keymap)

  // **Rolls are typing.**
  claim @inputs == old @inputs + [Input { action: :tick, time: now }]
  claim @has_only_meant_modifiers() and @follows(old self)

  // **No endless wait.**
  claim @is_timely(result.deadline, now)

  // **Letters stay letters.**
  claim @has_kept_letters()

  deadline = @settle(now)
  Output { events: @keyboard.take_events(), deadline }
}

// Reports a loss, which releases every real key at once. Call this before you exit, and when a
// keyboard has gone or has dropped events. The keys count as down until `now`, so pass the last
// time that you knew them to be. A key that's still held back then is typed with no modifier but
// Shift, or its own as a combination. Afterward the resolver is as if nothing had been typed.
export fn Resolver.release_all(edit self, now: Moment) -> Output {
  // **No stuck keys.**
  claim @keyboard.sent == old @keyboard.sent + result.events and @has_no_stuck_keys()
  claim @has_released_promptly()
  claim @real_down.is_empty()
  claim terminates

  // **Order.**
  claim @presses() == old @presses() and @has_typed_in_order()
  claim identical(@keymap, old @keymap)

  // **Rolls are typing.**
  claim @inputs == old @inputs + between_ticks(:loss, now)
  claim @has_only_meant_modifiers() and @follows(old self)

  // **No endless wait.**
  claim @is_timely(result.deadline, now)

  // **Letters stay letters.**
  claim @has_kept_letters()

  _ = @settle(now)  // The caller may have missed a deadline.
  @settle_loss(now)
  Output { events: @keyboard.take_events(), deadline: none }
}

fn Resolver.record_tick(edit self, time: Moment) {
  @inputs = proof_only(@inputs + [Input { action: :tick, time }])
  @input_count += 1
}

fn Resolver.record_press(edit self, key: KeyCode, time: Moment) {
  is_new = @real_down.add(key)
  if is_new {
    @waiting.push(Stroke { key, press: Stamp { order: @input_count, time } })
  }

  @inputs = proof_only(@inputs + [Input { action: if is_new { :press(key) } else { :tick }, time }])
  @input_count += 1
}

fn Resolver.record_release(edit self, key: KeyCode, time: Moment) {
  stamp = Stamp { order: @input_count, time }
  for edit stroke in @waiting {
    if stroke.key == key and stroke.release is none { stroke.release = stamp }
  }

  for edit active in @active {
    if active.keys.has(key) and active.release is none { active.release = stamp }
  }

  if edit @previous is some(previous)
      and previous.stroke.key == key
      and previous.stroke.release is none {
    previous.stroke.release = stamp
  }

  @real_down.swap_remove(key)
  @inputs = proof_only(@inputs + [Input { action: :release(key), time }])
  @input_count += 1
}

// Acts on the waiting strokes until one is ambiguous, and returns when to look at that one again.
fn Resolver.settle(edit self, now: Moment) -> Moment? {
  claim terminates
  claim identical(@real_down, old @real_down) and @keyboard.sent == old @keyboard.sent
  claim if @real_down.is_empty() { @waiting.is_empty() and @active.is_empty() }
  claim @has_ended_finished()
  claim @is_timely(result, now)
  claim @has_kept_letters()
  claim @presses() == old @presses()
  claim @inputs == old @inputs + [Input { action: :tick, time: now }]
  claim @follows(old self)

  @record_tick(now)
  loop {
    decreases @waiting.size
    invariant @follows(old self)

    @end_finished()
    if @waiting.is_empty() { return none }

    match @decide_oldest(now) {
      :start(meaning) => @start(meaning)
      :wait_until(deadline) => return deadline
    }
  }
}

type Next = start(Meaning) | wait_until(Moment)

// Says what the oldest waiting stroke means, or else when to look at it again.
fn Resolver.decide_oldest(self, now: Moment) -> Next {
  require not @waiting.is_empty()
  proved require @inputs.last() == Input { action: :tick, time: now }
  proved require @has_ended_finished()

  claim match result {
    :start(meaning) => @may_start(meaning)
    :wait_until(deadline) => @is_timely(deadline, now) and @has_kept_letters()
  }

  spec press = @waiting[0].press.order
  prove if gesture.is_deliberate(@waiting, @keymap.timing.tap_time, now) {
    history.is_held(@inputs, press, @keymap.timing.tap_time)
  } by {
    history.a_deliberate_stroke_is_held(@inputs, @waiting, @keymap.timing.tap_time, now)
  }

  prove every layer in @held_layers() {
    any earlier in 0..press {
      is_down_at(@inputs, earlier, press) and may_mean(@keymap, @inputs, earlier, :layer(layer))
    }
  }

  context = typing.context_of(@waiting[0], @previous, @keymap.timing)
  prove if @is_waiting_in_run() { context.is_in_run }
  match gesture.decide(@keymap, @held_layers(), context, @waiting, now) {
    :bound(index) => :start(@keymap.bindings[index].meaning())
    :unbound => :start(Meaning.of_unbound(@waiting[0].key))
    :wait_until(deadline) => :wait_until(deadline)
  }
}

fn Resolver.held_layers(self) -> List<Layer> {
  @active.filter_map(active => if active.effect is :layer(layer) { some(layer) } else { none })
}

// Gives the oldest waiting strokes their meaning, and presses its virtual keys.
fn Resolver.start(edit self, meaning: Meaning) {
  require 1 <= meaning.key_count <= @waiting.size
  proved require @may_start(meaning) and @has_ended_finished()

  claim @presses() == old @presses() and @waiting == (old @waiting)[meaning.key_count..]
  claim @follows(old self)
  claim (old @keyboard).events().is_prefix_of(@keyboard.events())
  claim if (old @keyboard).holds_only_shift() {
    @has_no_stray_shortcuts((old @keyboard).events().size)
  }

  effect = meaning.effect
  if effect is not :layer(_) { @end_rolled(effect) }

  spec before = @keyboard
  spec press = @waiting[0].press.order
  proof history.text_is_recognized(@keyboard, effect)

  active = @active_for(meaning)
  @previous = Previous {
    stroke: @waiting[meaning.key_count - 1],
    typed_text: typing.types_text(effect, @keyboard.down),
    was_tap: typing.is_tap(meaning),
  }

  @decided = proof_only(@decided + [active])
  @active.push(active)
  @waiting.remove_range(0, meaning.key_count)
  @keyboard.press_effect(effect)

  @causes = proof_only(@causes + range_list(@causes.size, @keyboard.events().size).map(_ => press))
  proof history.an_effect_is_explained(@keymap, @inputs, press, effect, before, @keyboard.events())
}

fn Resolver.active_for(self, meaning: Meaning) -> Active {
  require 1 <= meaning.key_count <= @waiting.size

  strokes = @waiting[..meaning.key_count]
  spec is_text = history.is_text_after(@keyboard.events(), meaning.effect)
  Active {
    keys: strokes.map(stroke => stroke.key),
    trigger: meaning.trigger,
    effect: meaning.effect,
    press_time: strokes[0].press.time,
    release: strokes.filter_map(stroke => stroke.release).min_by(stamp => stamp.order),
    press: proof_only(strokes[0].press.order),
    text_press: proof_only(
      if is_text { some(strokes[strokes.size - 1].press.order) } else { none }
    ),
  }
}

// The newest ends first, so that a letter comes up before its modifier.
fn Resolver.end_finished(edit self) {
  claim @keyboard.sent == old @keyboard.sent and @keyboard.has_only_released(old @keyboard)
  claim @has_ended_finished()

  while @active.find_last_where(active => active.is_finished(@waiting)) is some(at) {
    @keyboard.release_effect(@active.remove(at).effect)
  }
}

// Keeps a combination's modifier off the next key, which is about to have this effect, in case the
// two are a roll. That key can't wait to find out, since it may be in a run.
fn Resolver.end_rolled(edit self, next: Effect) {
  require not @waiting.is_empty()
  proved require @has_ended_finished()

  claim history.are_lent(@keymap, @inputs, @waiting[0].press.order, next, @keyboard.down)
  claim if (old @keyboard).holds_only_shift() { @keyboard.holds_only_shift() }
  claim @keyboard.sent == old @keyboard.sent and @keyboard.has_only_released(old @keyboard)

  time = @waiting[0].press.time
  while @active.find_last_where(active => @would_spill(active, next, time)) is some(at) {
    @keyboard.release_effect(@active.remove(at).effect)
  }

  spec press = @waiting[0].press.order
  prove every active in @active { is_down_at(@inputs, active.press, press) }

  // A combination that can't have been rolled was deliberately held, so it may lend its modifier.
  prove every active in @active {
    if active.effect is :combination(_) and not @may_be_rolled(active, time) {
      history.is_held(@inputs, active.press, @keymap.timing.tap_time)
    }
  }

  prove every modifier: KeyCode {
    if keys.is_modifier(modifier) and @keyboard.down.has(modifier) and not next.holds(modifier) {
      any active in @active {
        active.effect.holds(modifier) and not @may_be_rolled(active, time)
      }
    }
  }
}

// Whether a combination that may be rolled would give a key that was pressed at `time` a modifier
// that it wouldn't have anyway.
fn Resolver.would_spill(self, active: Active, next: Effect, time: Moment) -> Bool {
  active.effect is :combination(both)
    and @may_be_rolled(active, time)
    and not next.holds(both.modifier)
    and not @active.any(
      other => other.effect.holds(both.modifier) and not @may_be_rolled(other, time)
    )
}

// Whether this is a combination that hadn't been deliberately held by `time`.
fn Resolver.may_be_rolled(self, active: Active, time: Moment) -> Bool {
  active.effect is :combination(_)
    and active.trigger == :pressed
    and time - active.press_time < @keymap.timing.tap_time
}

// A modifier or a layer has to last for the waiting strokes that were pressed under it. Any other
// key comes up at once, or it might auto-repeat while they wait, and so does a whole combination.
fn Active.is_finished(self, waiting: [Stroke]) -> Bool {
  release = @release else return false
  if @effect.types_a_key() { return true }
  waiting.is_empty() or release.order < waiting[0].press.order
}
