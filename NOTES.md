# Notes

## Open questions
- **Does the roll rule still hold when a third key is involved?** Taken as yes. F down, C down, C up,
  A down, F up, A up, all within the tap time, types "fca" and not Control+C, since F rolled into A.
  The price is that a quick Control+C is sent when F comes up or its tap time ends, and not as soon
  as C comes up.
- **Whose key codes?** Taken as Linux's (evdev). They matter only in telling which keys are modifiers.
- **Should a letter that doubles as a modifier be able to auto-repeat?** The spec doesn't ask, so it
  can't: holding it always gives the modifier.
- **Is it a roll if only the two presses are within the tap time?** Taken as no: the first key has
  to come up within it too. With 200 ms, F down at 0, C down at 190 and F up at 210 is Control+C.
  Otherwise a quick shortcut would turn into letters whenever Control was let go first.
- **Should a hold wait for releases that are delivered late?** Taken as no. Once a call has said that
  the tap time is over, a key that's still down is held, even if its release then arrives with an
  earlier time. So a stall upstream of the daemon can turn a roll into a shortcut. A grace period
  would make that rarer, and every hold slower.
- **Does the roll rule apply to a key that's given up to a modifier or a layer?** Taken as no, as with
  a real Shift. So such a layer key, rolled into a key that's Control in its layer and then into C,
  is Control+C.
- **Is Caps Lock a modifier?** Taken as yes, since desktops often turn it into Control. The price is
  that a chord for it, such as both Shifts, has to be held.
- **Should the daemon make up for steps of the wall clock?** Taken as no: it trusts its input's times.
  If they go back an hour while F is ambiguous, later keys wait until F comes up.

## Rules that must always hold
1. **No stuck keys.** Every press that's sent gets its one release, even if the layout changes while
   the key is down. When my hands are off the keyboard, nothing is down.
2. **Order.** My letters come out in the order I pressed them, and none is lost or doubled.
3. **Rolls are typing.** Two keys rolled in order within the tap time never become a modifier
   combination.
4. **No endless wait.** While a key is held back, the daemon is told when to call again.
5. **A late timer changes nothing.** What I type depends on when I pressed the keys, and not on when
   the daemon woke up.

## Other rules
- "Within" a time means less than it. A key that's down for exactly the tap time is held.
- A hold with no other key still presses and releases its modifier, so Control+click works.
- The modifiers are Control, Shift, Alt and Meta on both sides, and Caps Lock, which desktops often
  turn into Control. A real one, or a single key that's bound to one as `pressed`, acts on any key
  that goes down under it. The roll rule isn't applied to those.
- A letter's release is sent at once, even while a later key is ambiguous, so that it can't
  auto-repeat. A modifier or a layer lasts until the keys that were pressed under it have been sent.
- If two keys hold one modifier, it stays down until both are up. If two hold one letter, it's typed
  twice, and comes up with the second release.
- A chord ends when the first of its keys comes up. Its layer has to be on at its first press.
- A press of a key that's down is ignored, and so is a release of one that's up. So the same key on
  two keyboards counts as one.
- An event with an earlier time than the last is taken as it is, since refusing a release would leave
  a key stuck. The order of the calls is the order of the events.
- The chord time may be longer than the tap time. A hold still needs only the tap time, but a key
  that may start a chord is held back until that's ruled out.
- `release_all` types whatever was still ambiguous, and doesn't drop it or make a shortcut of it. A
  key that it lets go is only held if it has been down for the tap time.
- A binding whose effect is layer 0 does nothing, which disables its key.
- A keymap is refused if a time isn't positive, a binding has no keys or has one twice, two bindings
  have the same layer, keys and trigger, or a `pressed` chord leads to a modifier. It does if it is
  one, or turns on a layer from which `pressed` bindings alone reach one.
- The daemon releases its keys and exits at the end of its input, and on any signal that would end it
  but SIGKILL or a crash. After a failed read or a time beyond the library's range, it does so with
  exit code 1.
- The daemon passes on an event that isn't a key, such as a wheel's, after the decisions that were
  due by its time. It doesn't wait for a key that's still ambiguous.
