// The roll rule in the specification's own words. Nothing calls this. It makes a daemon's calls,
// so that the claim is about just the keys that go in and the events that come out.

part of taphold

// Whether a key presses a modifier without being held, by itself or by a binding in this layer.
// That includes a combination, whose modifier `may_type` keeps off the key that it's rolled into.
spec fn Resolver.presses_modifier_without_hold(self, key: KeyCode, layer: Layer) -> Bool {
  (keys.is_modifier(key) and not @keymap.replaces(key)) or any binding in @keymap.bindings {
    binding.layer == layer
      and binding.keys == [key]
      and binding.trigger == :pressed
      and binding.effect.has_modifier()
  }
}

// **Two keys rolled in order within the tap time never become a modifier combination,** whatever
// the keymap is and whatever was typed before my hands came off the keyboard.
fn Resolver.roll(edit self, first: KeyCode, second: KeyCode, times: [Moment; 4]) -> List<KeyEvent> {
  proved require @real_down.is_empty() and @waiting.is_empty() and @keyboard.outbox.is_empty()
  proved require first != second
    and not @presses_modifier_without_hold(first, 0)
    and not @presses_modifier_without_hold(second, 0)

  // Another layer only matters if the first key is dedicated to it, like a real Fn.
  proved require every binding in @keymap.bindings {
    if binding.layer == 0
        and binding.keys == [first]
        and binding.trigger == :pressed
        and binding.effect is :layer(layer) {
      not @presses_modifier_without_hold(second, layer)
    }
  }

  proved require times[0] <= times[1] <= times[2] <= times[3]
  proved require times[2] - times[0] < @keymap.timing.tap_time
  proved require times[3] - times[1] < @keymap.timing.tap_time

  claim every event in result { not (event.motion == :press and keys.is_modifier(event.key)) }

  spec start = @inputs.size
  spec before = self
  prove every earlier in 0..start { not is_down_at(@inputs, earlier, start) }
  var events = @push(first, :press, times[0]).events
  events.extend(@push(second, :press, times[1]).events)
  events.extend(@push(first, :release, times[2]).events)
  events.extend(@push(second, :release, times[3]).events)

  // Each push adds three inputs, with its key event in the middle.
  prove history.is_roll(@inputs, start + 1, start + 4, start + 7, @keymap.timing.tap_time)
  prove before.inputs.is_prefix_of(@inputs)

  // The second key isn't held either, and only the first can have turned a layer on for it.
  prove not history.is_held(@inputs, start + 4, @keymap.timing.tap_time)
  prove every earlier in 0..start + 4 {
    if is_down_at(@inputs, earlier, start + 4) { earlier == start + 1 }
  }

  prove every effect: Effect {
    if effect.has_modifier() { not may_mean(@keymap, @inputs, start + 4, effect) }
  }

  prove every press in start..@inputs.size {
    every effect: Effect {
      if effect.has_modifier() { not may_mean(@keymap, @inputs, press, effect) }
    }
  }

  prove @follows(before)
  prove @keyboard.sent == before.keyboard.sent + events
  prove every at, event in events { @keyboard.sent[before.keyboard.sent.size + at] == event }
  events
}
