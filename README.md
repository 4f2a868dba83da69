# taphold

A library for a keyboard daemon in C. It rewrites a live stream of key events so that comfortable
keys double as modifiers, chords and temporary layers, and tells those from fast, overlapping
typing. The daemon keeps the keyboards and the clock. Keys are Linux key codes.

## Build it and try it

    stet release taphold.stet --lib c -o out
    cc -O2 -iquote out hosts/c/demo.c out/libtaphold.a -o out/demo
    out/demo

The demo prints each real event and what the library returns for it. It begins with F rolled into C,
and then F held around C:

       0 ms  +f     ->
      60 ms  +c     ->
      90 ms  -f     -> +f -f +c
     150 ms  -c     -> -c
    1000 ms  +f     ->
    1060 ms  +c     ->
    1120 ms  -c     ->
    1150 ms  -f     -> +ctrl +c -c -ctrl

[hosts/c/daemon.c](hosts/c/daemon.c) builds the same way. It's a small live caller with a home-row
keymap and a timer, which reads `struct input_event`s from standard input and writes them to
standard output. It doesn't grab a keyboard or open uinput itself.

## Call it

Start from [hosts/c/demo.c](hosts/c/demo.c). A keymap is an array of bindings, each with a layer, an
effect and its keys. These macros are in [hosts/c/bindings.h](hosts/c/bindings.h).

```c
taphold_Binding keymap[] = {
    HELD(0, SEND(KEY_LEFTCTRL), KEY_F),                    // F is Control if held, and F if tapped.
    PRESSED(0, SEND(KEY_ESC), KEY_J, KEY_K),               // J and K together are Escape.
    HELD(0, LAYER(1), KEY_SPACE),                          // Holding Space turns on layer 1,
    PRESSED(1, SEND(KEY_DOWN), KEY_J),                     // where J is the down arrow,
    PRESSED(1, COMBINATION(KEY_LEFTSHIFT, KEY_9), KEY_U),  // and U is "(".
};
taphold_Timing timing = {.tap_time = MS(200), .chord_time = MS(40)};
```

| Call | When |
|-|-|
| `taphold_Resolver_new(bindings, &timing)` | At the start. If it fails, `taphold_describe` says why. |
| `taphold_Resolver_push(&resolver, key, motion, time)` | For each real press or release |
| `taphold_Resolver_advance(&resolver, now)` | At the deadline, after pushing any earlier events |
| `taphold_Resolver_release_all(&resolver, now)` | Before you exit, or if a keyboard or its events are lost. Pass the last time that you knew which keys were down. |
| `taphold_drop_Resolver(&resolver)` | At the end |

The middle three return the `events` to send and the next `deadline`, if there is one. Free that
with `taphold_drop_Output`. Use a resolver from one thread at a time. In ordinary typing an event
takes about 125 ns, and that grows with the number of bindings, and of keys that are down or held
back.

Times are microseconds on any one clock, which should be monotonic. A step forward can turn a roll
into a hold, and a step back delays a hold by as much. Linux stamps events with the wall clock unless
the program that opens the keyboard asks for another, with `EVIOCSCLOCKID`.

## How it decides

| Binding | It matches when |
|-|-|
| One key, pressed | The key goes down. |
| One key, held | It's down for the tap time. Or other keys go down under it, and all come up before it does. |
| A chord, pressed | Its keys go down within the chord time, in any order but with no other among them, and then stay down together for the chord time. |
| A chord, held | The same, but they stay down together for the tap time. |

Of the bindings that match, the one with most keys wins, then the one in the highest layer that's
on, and then held over pressed. So bind a key both ways to change its tap too. If none matches, the
key stands for itself.

A fast roll can look just like a pressed chord. So a keymap is refused if one is a modifier or a
combination, or turns on a layer where either can be reached with no hold. Make that chord held.

## Type a parenthesis or undo

A combination is one modifier and one other key, such as `COMBINATION(KEY_LEFTCTRL, KEY_Z)`. A
keymap is refused if the first isn't a modifier, or the second is. Under Space, the daemon has "("
on U, ")" on I and Control+Z on Z.

The modifier goes down and then the key. They stay down for the desktop to repeat, and come up in
the other order when you let go. Modifiers that you're already holding apply as well. For runs and
repeats, below, a combination counts as its key with its modifier on it.

**Rolling on to the next key ends a combination early,** so "(" rolled into A is "(a". That goes for
a key that's pressed within the tap time of a pressed combination. Once you've held one
deliberately, it stays down, and its modifier acts on other keys too.

## Keep letters as letters while typing

Two more times let what you've just typed settle a key. Each is off if it's zero or left out, and a
negative one is refused. The daemon uses these, and marks its two Shifts and its Escape.

```c
taphold_Binding keymap[] = {
    HELD(0, SEND(KEY_LEFTCTRL), KEY_F),              // Control needs a pause after typing.
    MARKED_HELD(0, SEND(KEY_LEFTSHIFT), KEY_D),      // Shift and Escape don't, since these
    MARKED_PRESSED(0, SEND(KEY_ESC), KEY_J, KEY_K),  // macros set `works_while_typing`.
};
taphold_Timing timing = {
    .tap_time = MS(200), .chord_time = MS(40), .typing_time = MS(150), .repeat_time = MS(120)};
```

| A press is | If the press just before it | Then it passes over |
|-|-|-|
| In a run | Typed text, and went down less than the typing time earlier | The holds and chords that aren't marked |
| A repeat | Was a tap of the same key, and came up less than the repeat time earlier | The holds of that key alone, even marked ones |

The bindings that remain decide as above. So in the middle of a sentence F is typed at once, and if
you tap D and press it again, its letter stays down for the desktop to repeat. Text is a letter, a
digit, punctuation or a space, with no modifier but Shift. Anything else ends a run, such as Enter,
the keypad, an arrow, a modifier or Control+C. [NOTES.md](NOTES.md) has the exact rules.

**The price is that an unmarked shortcut begun too soon after typing comes out as letters.** Hold F
for Control+C within 150 ms of your last letter, and you get "fc". Pause first, or mark the binding,
whose key is then held back in a run as at any other time. Likewise, D held for Shift straight after
typing a "d" repeats the letter.

## When the keyboard is lost

`release_all` first makes the decisions that were due. Nobody can know what you meant by a key that's
still held back after that, so it's typed with no modifier on it but Shift. Layers still apply, and a
combination still has its own modifier.

**The price is that a shortcut that you did mean comes out as its letter.** Hold F for Control and
press D, and if the keyboard is lost before D is decided, you get "d" and not Control+D.

## Stop or suspend the daemon

The daemon releases its keys before it exits or is suspended. A signal that it was started to ignore
does nothing, so it works under `nohup`. If its output is full, blocking or not, it waits for room and
loses nothing.

| After | It has this long to deliver what it owes | If it can't |
|-|-|-|
| The end of its input | As long as it takes | |
| A signal that would end it, such as SIGTERM | One second | It says so, and exits with code 1 |
| SIGTSTP, SIGTTIN or SIGTTOU | One second | It's suspended, and sends the rest once continued |

Once continued, it carries on as if every key were up, so press a modifier again to get it back.

**Keys can still be left down** if:

- The output is closed, or can't be written to. The daemon exits with code 1.
- The output isn't read within that second, or is read too slowly. A full pipe only has room again
  once 4 KB of it has been read. After a suspension, the keys come up when the daemon is continued.
- The daemon gets SIGKILL, or crashes. Under SIGSTOP, its keys stay as they are until it's continued.

## What's proved, and what's tested

Here a *real* key is one that you press, and a *virtual* key is one that the library sends. A real
key is *deliberately held* if it stays down for the tap time, or if other keys go down under it and
all come up before it does. A *plain* modifier, combination or layer key is one key that needs no
hold, like a real Shift or Fn.

These are proved of `push`, `advance` and `release_all`, for every keymap and every sequence of
calls:

- **No stuck keys.** Each virtual key's presses and releases alternate, whatever happens to the
  layers. After any call, a virtual key is down only if a real key that can send it is, though a
  modifier may stay down while a press is held back. When no real key is down, no virtual key is.
- **Combinations are whole.** A combination's key only goes down while its modifier is down. Where
  the real key could also send that key bare, as with Control+Z on Z, this is proved only of the
  function that sends each combination.
- **Order.** Each real press is used once, in its turn, as itself or as part of a binding that names
  it. Modifiers aside, the keys that come out are just what those presses meant, in that order. No
  call changes the keymap.
- **Rolls are typing.**
  - A modifier only goes down for a key that was deliberately held, or for a plain modifier or
    combination. If that plain key needs a layer, each layer on the way to it was turned on by a
    hold or by a plain layer key.
  - A key isn't taken for a hold if it comes up within the tap time while a later key is still down,
    or if `release_all` lets it go that soon. This assumes that no call has already given a time
    at which its tap time was over.
  - A modifier only acts on keys that were pressed while its own real key was down. A combination's
    modifier acts on other keys only if its real key was deliberately held.
- **No endless wait.** A call returns a deadline exactly when it's holding a press back. The deadline
  is later than that call's time, unless that's the largest time there is. It's no later than the
  tap time or the chord time, whichever is longer, after the latest press that's held back.
- **Letters stay letters.** A key that's pressed in a run starts no hold or chord that isn't marked.
  If no marked binding names it, it's never held back once the keys before it are decided.

For a chord, what these rules say of a real key being down or held covers just its first key.

[proofs/rolls.stet](proofs/rolls.stet) also proves the simplest roll by itself. With every key up,
push a roll of two keys, each down for less than the tap time, and no modifier is pressed. That
doesn't cover a roll in which either key is a plain modifier or combination, whether in layer 0 or
in a layer that the first key turns on as a plain layer key.

**A loss makes no shortcut** is proved of the part of `release_all` that follows the decisions that
were due. No key goes down there under a modifier but Shift, unless its real key is bound to just
that combination, in a layer that was on for it. That Shift stays on is only tested.

These are proved of the functions that decide what one press means, and only tested of whole
sessions:

- **A late timer changes nothing.** A decision is the same if it's made later, and a wait can't end
  before its deadline unless a key event comes.
- **Precedence.** The bindings are tried in the order given under "How it decides", and the first
  that isn't passed over or ruled out wins.
- **Chords.** A chord's keys were all down at once, and none of a held chord's keys was rolled.
- **Zero is off.** With the typing time and the repeat time at zero, no binding is passed over.
- **Repeats.** A press that's taken for a repeat isn't a hold of that key alone.

The proofs say when a binding may take effect, and not that it must. These are only tested:

- A hold or a chord is recognized, and on time.
- A modifier or a layer covers all the keys that are pressed under it, except after a loss.
- A virtual key stays down as long as its real one, and a combination ends early only where it has
  to. Its key comes up before its modifier.
- A chord's keys went down within the chord time and stayed together long enough, and it ends when
  any of them comes up.
- When a run ends, which presses are repeats, and which keymaps are accepted.
- Which keys count as modifiers, Shift or text. The proofs take those lists from the code.

Nothing is proved of the daemon.

The tests have examples, random sessions for each rule, and a comparison with a plain version that
sees the whole session at once. The sessions include a real Shift, `release_all`, early and missed
timers, marks, combinations, typing and repeat times, and a chord time that's shorter than the tap
time, equal or longer. test/hosts.sh tests the C callers under sanitizers, and the daemon through
pipes. That includes each signal, ignored or not, and pipes and sockets that are full, blocking or
not. Nothing has been tried on a real keyboard.

Arguments from C are checked at run time. An invalid enum, a time beyond ±2⁵⁹ µs or a timing beyond
±2⁶⁰ µs aborts, so don't pass `INT64_MAX` for "never". The count of inputs also aborts if it
overflows, which takes over 10¹⁶ calls.

The header from `stet release` lists one claim as "not proved": that `every method` keeps the keymap.
That label is wrong, since `stet prove --list-claims -v` shows it proved of each method. Each export
repeats the claim, and the header lists those as proved. A header from `stet build` lists every claim
as not proved, because a build doesn't prove them.
