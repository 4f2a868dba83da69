# Notes

## Rules that must always hold
1. **No stuck keys.** Every press that's sent gets its one release, even if the layout changes while
   the key is down. When my hands are off the keyboard, nothing is down.
2. **Order.** My letters come out in the order I pressed them, and none is lost or doubled.
3. **Rolls are typing.** Two keys rolled in order within the tap time never become a modifier
   combination.
4. **No endless wait.** While a key is held back, the daemon is told when to call again.
5. **A late timer changes nothing.** What I type depends on when I pressed the keys, and not on when
   the daemon woke up.
6. **Letters stay letters.** A key that's pressed in a run never starts a hold or a chord that isn't
   marked. If no marked binding names it, it's decided as soon as the keys before it are.
7. **Combinations are whole.** A combination's key never goes down without its modifier.
8. **A loss makes no shortcut.** A key that's typed only because of a loss has no modifier on it but
   Shift, or its own as a combination.
9. **The daemon leaves no key down.** While its output is being read, it never exits or is suspended
   with a key down, except by SIGKILL, SIGSTOP or a crash.

## Other rules
These add to what README.md says.

### Keys and times
- "Within" a time means less than it. A key that's down for exactly the tap time is held.
- The order of the calls is the order of the events. One with an earlier time than the last is taken
  as it is, since refusing a release would leave a key stuck. It doesn't undo a hold that a call has
  already made, and it's soon enough for a run or a repeat if that rule is on.
- A press of a key that's down is ignored, and so is a release of one that's up. Neither changes a
  run or a repeat. So the same key on two keyboards counts as one.
- The modifiers are Control, Shift, Alt and Meta on both sides, and Caps Lock, which desktops often
  turn into Control. The text keys are codes 2–13, 16–27, 30–41, 43–53 and 57.
- If two keys hold one modifier, even in a combination, it stays down until both are up. If two hold
  one letter, it's typed twice, and comes up with the second release.
- A letter or a combination comes up as soon as I let go, even while a later key is ambiguous, so
  that it can't auto-repeat. That key then doesn't get the combination's modifier. Any other
  modifier, or a layer, lasts until the keys pressed under it have been sent, but rule 8 outranks
  that.

### Bindings
- It's only a roll if the first key comes up within the tap time. With 200 ms, F down at 0, C down
  at 190 and F up at 210 is Control+C.
- A roll is still one with a third key inside it. F down, C down, C up, A down, F up, A up, all
  within the tap time, types "fca". So a quick Control+C is sent when F comes up or its tap time
  ends.
- The roll rule isn't applied to a real modifier, or to a single key that's bound to a modifier or a
  layer as `pressed`. It acts on any key that goes down under it.
- A hold with no other key still presses and releases its modifier, so Control+click works.
- A chord's layer has to be on at its first press, and it ends when the first of its keys comes up.
- The chord time may be longer than the tap time. A hold still needs only the tap time, but a key
  that may start a chord is held back until that's ruled out.
- A combination that ends early does so just before the next key is sent. A layer doesn't end it,
  nor does a key that would have its modifier anyway, as its own or from a key that can't have been
  rolled. So "(" rolled into ")" shares one Shift.
- A binding whose effect is layer 0 does nothing, which disables its key.
- A keymap is also refused if the tap time or the chord time isn't positive, a binding has no keys
  or has one twice, or two bindings have the same layer, keys and trigger.

### Runs, repeats and losses
- A run goes by what the earlier press came out as, by any binding, even if it was still held back
  when the next one came. After a chord, it's timed from the last key's press.
- For a repeat, a tap is a press that came out as a key that's no modifier, by neither a hold nor a
  chord. A repeat can itself be one.
- Runs and repeats pass over bindings in every layer, and both apply to a press that's both. The
  mark changes neither precedence nor which keymaps are refused.
- A loss ends any run, and any chance of a repeat, for the presses that come after it. But a letter
  that it types without its Control is text, so the next key that's held back may be in its run.
- A key that a loss releases is only a hold if it has been down for the tap time. Any modifier that
  was itself held back, but Shift, is tapped by itself.

### The daemon
- It passes on an event that isn't a key after the decisions that were due by that event's time.
- It drops the keyboard's own auto-repeats, and part of an event at the end of its input.
- After a failed read or a time beyond the library's range, it releases its keys and exits with
  code 1. Reading its own terminal in the background is a failed read.
- If SIGCONT comes before it's suspended, or Linux won't suspend it because its process group is
  orphaned, it may release its keys and just carry on.
- What it owes after a signal is its releases and the answers to the input that it has read. For
  rule 9, an output that takes more than the second over those isn't being read.
- A signal to end takes over from one to suspend, and has its own second, which no later signal
  extends. If the daemon is already suspended, that second starts when it's continued.
- The signals that the C library keeps for itself, 32 and 33, do nothing.
- It gives up a message that standard error has no room for.
