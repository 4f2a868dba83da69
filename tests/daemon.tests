// Plays the daemon's part. The scripts and the random sessions all reach a resolver through this.

import taphold { Binding, KeyCode, Output, Resolver, Timing }

// For `wait`, the time passes and the daemon has nothing to tell the library.
pub type Action = press(KeyCode) | release(KeyCode) | loss | wait
pub data Input { action: Action, time: Moment }

pub fn Input.lifts(self, key: KeyCode) -> Bool { @action == :release(key) or @action == :loss }

// A punctual timer wakes the daemon at each deadline, and a broken one never does. A restless one
// wakes it just before each input, and a late one only when that input is already there.
pub type Timer = punctual | restless | late | broken

// One call of the library. `input` is the index of the input that it was for, or none if it was for
// the timer.
pub data Call { input: Int?, time: Moment, output: Output }

pub fn calls_for(bindings: [Binding], timing: Timing, inputs: [Input], timer: Timer) -> List<Call> {
  var daemon = Daemon { resolver: Resolver.new(bindings, timing), timer }
  for at, input in inputs {
    daemon.sleep_until(input.time)
    output = match input.action {
      :press(key) => daemon.resolver.push(key, :press, input.time)
      :release(key) => daemon.resolver.push(key, :release, input.time)
      :loss => daemon.resolver.release_all(input.time)
      :wait => continue
    }

    daemon.record(Call { input: at, time: input.time, output })
  }

  daemon.calls
}

type Daemon { resolver: Resolver, timer: Timer, deadline: Moment? = none, calls: List<Call> = [] }

fn Daemon.sleep_until(edit self, time: Moment) {
  match @timer {
    :punctual => {
      while @deadline is some(deadline) and deadline <= time { @wake(deadline) }
    }
    :restless => @wake(time - 5ms)
    :late => @wake(time)
    :broken => {}
  }
}

fn Daemon.wake(edit self, time: Moment) {
  output = @resolver.advance(time)
  @record(Call { input: none, time, output })
}

fn Daemon.record(edit self, take call: Call) {
  if call.output.deadline is some(deadline) { expect deadline > call.time }
  @deadline = call.output.deadline
  @calls.push(call)
}
