# Notes

## Open questions
- **Does the roll rule still hold when a third key is involved?** Taken as yes. F down, C down, C up,
  A down, F up, A up, all within the tap time, types "fca" and not Control+C, since F rolled into A.
  The price is that a quick Control+C is sent when F comes up or its tap time ends, and not as soon
  as C comes up.
- **Whose key codes?** Taken as Linux's (evdev). They matter only in telling which keys are modifiers.
- **Should a letter that doubles as a modifier be able to auto-repeat?** The spec doesn't ask, so it
  can't: holding it always gives the modifier.

## Rules that must always hold
1. **No stuck keys.** Every press that's sent gets its one release, even if the layout changes while
   the key is down. When my hands are off the keyboard, nothing is down.
2. **Order.** My letters come out in the order I pressed them, and none is lost or doubled.
3. **Rolls are typing.** Two keys rolled in order within the tap time never become a modifier
   combination.
4. **No endless wait.** While a key is held back, the daemon is told when to call again.
5. **A late timer changes nothing.** What I type depends on when I pressed the keys, and not on when
   the daemon woke up.

## Other rules
