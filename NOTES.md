# Notes

## Rules that must always hold
1. **No stuck keys.** Every press that's sent gets its one release, even if the layout changes while
   the key is down. When my hands are off the keyboard, nothing is down.
2. **Order.** My letters come out in the order I pressed them, and none is lost or doubled.
3. **Rolls are typing.** Two keys rolled in order within the tap time never become a modifier
   combination.
4. **No endless wait.** While a key is held back, the daemon is told when to call again.
5. **A late timer changes nothing.** What I type depends on when I pressed the keys, and not on when
   the daemon woke up.
6. **Letters stay letters.** A key that's pressed in a run never starts a hold or a chord that isn't
   marked. If no marked binding names it, it's decided as soon as the keys before it are.
7. **Combinations are whole.** A combination's key never goes down without its modifier.
8. **A loss makes no shortcut.** A key that's typed only because everything was released has no
   modifier on it but Shift, or its own as a combination.
9. **The daemon leaves no key down.** While its output is being read, it never exits or is suspended
   with a key down, except by SIGKILL, SIGSTOP or a crash.

## Other rules
- A **combination** presses its modifier and then its key, and releases them in the other order.
  Modifiers that are already down apply too, and its own is shared with whatever else holds it.
- A `pressed` combination ends early, just before a key that was pressed within the tap time of it
  is sent. It doesn't if that key would have the modifier anyway, as its own or from a key that can't
  have been rolled. So "(" rolled into ")" shares one Shift. Turning on a layer doesn't end it.
- Any other key that's sent while a combination is down gets its modifier, so A is Control+A while
  I'm deliberately holding undo. But both of its keys come up as soon as I let go, so a key that's
  still held back then doesn't.
- For runs and repeats, a combination counts as its key, with its modifier on it.
- A press is in a **run** if the real press just before it typed text, and went down less than the
  typing time earlier. After a chord, that's its last key's press. What counts is what the earlier
  press turns out to mean, even if it was still held back when this one came.
- A press typed text if it came out as a text key, as itself or by any binding, with no modifier on
  it but Shift. The text keys are codes 2–13, 16–27, 30–41, 43–53 and 57.
- For a press in a run, the held bindings and the chords that it would start are passed over, in
  every layer, unless they're marked as working while typing. The mark changes neither precedence
  nor which keymaps are refused.
- A press is a **repeat** if the real press just before it was a tap of the same key, which came up
  less than the repeat time earlier. A tap came out as a key that's no modifier, by neither a hold
  nor a chord. A repeat can itself be one.
- For a repeat, the held bindings of that key alone are passed over, even marked ones. Chords aren't.
  If a press is both a repeat and in a run, both rules apply.
- A typing time or a repeat time of zero turns its rule off. While it's on, a time that goes backward
  counts as soon enough.
- `release_all` ends any run, and any chance of a repeat, for the presses that come after it. An
  ignored press or release changes neither.
- "Within" a time means less than it. A key that's down for exactly the tap time is held.
- It's only a roll if the first key comes up within the tap time. With 200 ms, F down at 0, C down at
  190 and F up at 210 is Control+C.
- A roll is still one with a third key inside it. F down, C down, C up, A down, F up, A up, all within
  the tap time, types "fca". So a quick Control+C is sent when F comes up or its tap time ends.
- Once a call has made a key a hold, a release that arrives with an earlier time doesn't undo that.
- A hold with no other key still presses and releases its modifier, so Control+click works.
- The modifiers are Control, Shift, Alt and Meta on both sides, and Caps Lock, which desktops often
  turn into Control. A real one, or a single key that's bound to one as `pressed`, acts on any key
  that goes down under it. The roll rule isn't applied to those, nor to a single key that's bound to
  a layer as `pressed`.
- A letter's release is sent at once, even while a later key is ambiguous, so that it can't
  auto-repeat. A modifier or a layer lasts until the keys that were pressed under it have been sent,
  but rule 8 outranks that.
- If two keys hold one modifier, it stays down until both are up. If two hold one letter, it's typed
  twice, and comes up with the second release.
- A chord ends when the first of its keys comes up. Its layer has to be on at its first press.
- A press of a key that's down is ignored, and so is a release of one that's up. So the same key on
  two keyboards counts as one.
- An event with an earlier time than the last is taken as it is, since refusing a release would leave
  a key stuck. The order of the calls is the order of the events.
- The chord time may be longer than the tap time. A hold still needs only the tap time, but a key
  that may start a chord is held back until that's ruled out.
- `release_all` first makes the decisions that were due. Then it releases every modifier but Shift,
  and types whatever is still held back, in the layers that it was pressed under. A key that it lets
  go is only held if it has been down for the tap time. A letter that's typed without its Control
  counts as text, so the next key that's held back may be in its run.
- A modifier that's itself held back at a loss is tapped by itself.
- A binding whose effect is layer 0 does nothing, which disables its key.
- A keymap is refused if the tap time or the chord time isn't positive, the typing time or the repeat
  time is negative, a binding has no keys or has one twice, two bindings have the same layer, keys
  and trigger, a combination's modifier isn't a modifier or its key is one, or a `pressed` chord
  leads to a modifier. It does if it's a modifier or a combination, or turns on a layer from which
  `pressed` bindings alone reach either.
- The daemon trusts its input's times, and doesn't make up for steps of the wall clock.
- The daemon releases its keys and exits at the end of its input, and on any signal that would end it
  but SIGKILL or a crash. After a failed read or a time beyond the library's range, it does so with
  exit code 1.
- The daemon waits for room in a full output, blocking or not, for as long as it takes, even at the
  end of its input. An output that's closed ends it with code 1.
- On SIGTSTP, SIGTTIN or SIGTTOU, the daemon releases its keys and is then suspended. Once continued,
  it carries on with its unread input as if every key were up. If SIGCONT comes first, or Linux won't
  suspend it because its process group is orphaned, it may release its keys and just carry on.
- After a signal to end or to suspend, the daemon has one second to deliver what it owes, which is
  its releases and the answers to the input that it has read. If it can't, it exits with a message
  and code 1, or is suspended and sends the rest once continued. For rule 9, an output that takes
  longer than that isn't being read.
- A signal to end takes over from one to suspend, and has its own second, which no later signal
  extends. If the daemon is already suspended, that second starts when it's continued.
- The daemon gives up a message that standard error has no room for.
- The daemon's input isn't meant to be its terminal. Reading that in the background is a failed read.
- A signal that was ignored when the daemon started does nothing, and doesn't release its keys.
  Nor do the signals that the C library keeps for itself, which are 32 and 33.
- The daemon passes on an event that isn't a key, such as a wheel's, after the decisions that were
  due by its time. It doesn't wait for a key that's still ambiguous.
