// A loss is when the caller no longer knows which keys are down, and so calls `release_all`. Nobody
// can know what the keys that are still held back were meant for, so they're typed with no modifier
// but Shift, or their own as a combination.

part of taphold

// Takes every real key to be up, and types those that were still held back.
fn Resolver.settle_loss(edit self, now: Moment) {
  // **A loss makes no shortcut.**
  spec from = (old @keyboard).events().size
  claim @has_no_stray_shortcuts(from)

  claim terminates
  claim @real_down.is_empty() and @waiting.is_empty() and @active.is_empty()
  claim @presses() == old @presses() and @keyboard.sent == old @keyboard.sent
  claim @inputs
    == old @inputs + [Input { action: :loss, time: now }, Input { action: :tick, time: now }]
  claim @follows(old self)

  @record_loss(now)
  @record_tick(now)
  loop {
    decreases @waiting.size
    invariant @follows(old self) and @has_no_stray_shortcuts(from)

    spec unfinished = self
    @end_finished_and_shortcuts()
    proof no_stray_shortcut_is_added(unfinished, self, from)
    if @waiting.is_empty() { break }

    spec undecided = self
    :start(meaning) = @decide_oldest(now) else never  // Nothing is ambiguous once every key is up.
    @start(meaning)
    proof no_stray_shortcut_is_added(undecided, self, from)
  }

  // A loss ends any run or repeat. This comes last, since `start` sets it.
  @previous = none
}

// A stroke that's marked as lost doesn't count as a quick hold around the keys under it.
fn Resolver.record_loss(edit self, time: Moment) {
  claim @real_down.is_empty() and @inputs == old @inputs + [Input { action: :loss, time }]

  stamp = Stamp { order: @input_count, time }
  for edit stroke in @waiting {
    if stroke.release is none {
      stroke.release = stamp
      stroke.is_lost = true
    }
  }

  for edit active in @active {
    if active.release is none { active.release = stamp }
  }

  @real_down.clear()
  @inputs = proof_only(@inputs + [Input { action: :loss, time }])
  @input_count += 1
}

// As `end_finished`, except that no modifier but Shift lasts for the waiting strokes. One pass ends
// both kinds, so that they still come up newest first.
fn Resolver.end_finished_and_shortcuts(edit self) {
  proved require @real_down.is_empty()

  claim @keyboard.sent == old @keyboard.sent and @keyboard.has_only_released(old @keyboard)
  claim @has_ended_finished() and @keyboard.holds_only_shift()

  while @active.find_last_where(active => active.is_finished(@waiting) or active.makes_shortcuts())
      is some(at) {
    @keyboard.release_effect(@active.remove(at).effect)
  }
}

fn Active.makes_shortcuts(self) -> Bool { @effect is :key(key) and keys.makes_shortcuts(key) }

// From this index among the events on, no press has a modifier on it but Shift, or its own as a
// combination.
spec fn Resolver.has_no_stray_shortcuts(self, from: Int) -> Bool {
  history.has_no_stray_shortcuts(@keymap, @inputs, @keyboard.events(), @causes, from)
}

// What holds of the events up to `before`, and then of those since, holds of them all.
proof fn no_stray_shortcut_is_added(before: Resolver, after: Resolver, from: Int) {
  spec earlier = before.keyboard.events()

  require identical(before.keymap, after.keymap) and before.inputs == after.inputs
  require earlier.is_prefix_of(after.keyboard.events()) and before.causes.is_prefix_of(after.causes)
  require before.has_no_stray_shortcuts(from) and after.has_no_stray_shortcuts(earlier.size)

  claim after.has_no_stray_shortcuts(from)
}
