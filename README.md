# taphold

taphold lets comfortable keys double as modifiers, so that you can hold F for Control or D for Shift
and still type those letters by tapping them. It's for people who find it painful or tiring to
stretch for the real modifiers, such as a programmer with repetitive strain injury.

Fast typists often press a key before they've let go of the last, which is called a *roll*. So
taphold holds an ambiguous key back until timing and release order show what it meant: a letter, a
modifier, a *chord* of several keys, or a temporary layout, called a *layer*.

It's a library for C programs, written in Stet, and it comes with a small daemon for Linux. Before
you type with it, read [the limits that you'll meet](#limits-that-a-typist-will-meet).

## Build and run the daemon

You need `stet` and a C compiler. The first command also proves and tests the library, which takes a
minute or two.

```sh
stet release taphold.stet --lib c -o out
cc -O2 -iquote out hosts/c/daemon.c out/libtaphold.a -o out/daemon
```

The daemon reads Linux's `struct input_event`s from standard input, and writes the rewritten ones to
standard output. It doesn't grab a keyboard or open uinput itself, so to type with it, put it in a
pipe between two programs that do. It hasn't been tried on a real keyboard yet.

This example needs no keyboard. It uses Python to roll F into C, and then to hold F around C.

```sh
python3 -c '
import struct, sys
F, C = 33, 46
roll = [(0, F, 1), (60, C, 1), (90, F, 0), (150, C, 0)]
hold = [(600, F, 1), (660, C, 1), (720, C, 0), (750, F, 0)]
for ms, key, is_down in roll + hold:
    sys.stdout.buffer.write(struct.pack("llHHi", 0, ms * 1000, 1, key, is_down))
' | out/daemon | od -An -v -w24 -td2 | awk '$9 { print ($11 ? "+" : "-") $10 }' | paste -sd ' '
```

It prints each press as + and each release as -, with the key's code. Control is 29, so this is "fc"
and then Control+C:

    +33 -33 +46 -46 +29 +46 -46 -29

### The daemon's keymap

| If you | You get |
|-|-|
| Hold F or J | The left or right Control |
| Hold D or K | The left or right Shift, even in the middle of typing |
| Hold S and D together | The left Alt |
| Press J and K together | Escape, even in the middle of typing |
| Hold Space and press H, J, K or L | The left, down, up or right arrow |
| Hold Space and press U or I | "(" or ")", as Shift with 9 or 0 |
| Hold Space and press Z | Undo, as Control+Z |

Tapping any of those keys types it as usual. The tap time is 200 ms, the chord time is 40 ms, the
typing time is 150 ms and the repeat time is 120 ms. The sections below explain those times.

For a keymap of your own, edit [hosts/c/daemon/keymap.h](hosts/c/daemon/keymap.h) and run `cc`
again. If the keymap is refused, the daemon says why and exits with code 2.

## Limits that a typist will meet

The examples use the daemon's keymap.

- **"(" straight after a word comes out as " u",** and undo as " z". Pause for 150 ms before you
  hold Space. The same goes for Control and Alt, so Control+C too soon after a letter types "fc".
  D held for Shift straight after typing a "d" repeats the letter.
- **A slow undo puts Control on the next key.** If Z has been down for 200 ms and is still down when
  you press W, you get Control+W, which may close a window.
- **A quick or uneven shortcut on two home-row keys types a letter, and may fire another shortcut.**
  Alt+Tab on S and D is "s" and Shift+Tab if it's over within 200 ms, or if D goes down 40 ms or
  more after S. A quick Control+Shift+T is "fT" if F goes down before D and also comes up before it.
- **Late input or a clock step turns a roll into a shortcut.** If you roll F into C and the releases
  reach the daemon 200 ms late, you get Control+C. A step forward of the input's clock does the
  same, and a step back delays a hold by as much. Linux stamps events with the wall clock unless the
  program that opens the keyboard asks for another, with `EVIOCSCLOCKID`.
- **The mouse overtakes a key that's held back, and its own button.** If its events go through the
  daemon, movement and the wheel don't wait for F to be decided, but a button does. So a quick drag
  under F comes out as the movement, and then a Control+click where the drag ended.
- **After lost events, a modifier that's still held stays off,** as it does after the daemon has
  been suspended. Press it again to get it back.
- **A shortcut that's still undecided at a [loss](#when-theres-a-loss) comes out as its letter,** so
  Control+D is "d". An Alt or Meta that was itself held back is tapped by itself, which opens a menu
  on some desktops.
- **A combination's key stays down if another key holds it too.** If you type "(" while the real 9
  is down, only Shift comes up afterward, and the desktop repeats "9" until you let go of that.
- **Keys can be left down** if the daemon is killed or its output isn't read, as
  [described below](#stop-or-suspend-the-daemon).

## Call the library

[hosts/c/demo.c](hosts/c/demo.c) is the smallest caller, and a good place to start. It prints each
event that it pushes, and what the library returns for it.

```sh
cc -O2 -iquote out hosts/c/demo.c out/libtaphold.a -o out/demo
out/demo
```

A keymap is an array of bindings, each with a layer, an effect and its keys. Keys are Linux key
codes, and these macros are in [hosts/c/bindings.h](hosts/c/bindings.h).

```c
taphold_Binding keymap[] = {
    HELD(0, SEND(KEY_LEFTCTRL), KEY_F),                    // F is Control if held, and F if tapped.
    PRESSED(0, SEND(KEY_ESC), KEY_J, KEY_K),               // J and K together are Escape.
    HELD(0, LAYER(1), KEY_SPACE),                          // Holding Space turns on layer 1,
    PRESSED(1, SEND(KEY_DOWN), KEY_J),                     // where J is the down arrow,
    PRESSED(1, COMBINATION(KEY_LEFTSHIFT, KEY_9), KEY_U),  // and U is "(".
};
taphold_Timing timing = {.tap_time = MS(200), .chord_time = MS(40)};
```

| Call | When |
|-|-|
| `taphold_Resolver_new(bindings, &timing)` | At the start. If it fails, `taphold_describe` says why. |
| `taphold_Resolver_push(&resolver, key, motion, time)` | For each real press or release |
| `taphold_Resolver_advance(&resolver, now)` | At the deadline, after pushing any earlier events |
| `taphold_Resolver_release_all(&resolver, now)` | At a loss: before you exit, or if a keyboard or its events are gone. Pass the last time that you knew which keys were down. |
| `taphold_drop_Resolver(&resolver)` | At the end |

The middle three return the `events` to send and the next `deadline`, if there is one. Free that
with `taphold_drop_Output`. Use a resolver from one thread at a time. In ordinary typing an event
takes about 125 ns, and that grows with the number of bindings, and of keys that are down or held
back.

Times are microseconds on any one clock, which should be monotonic. Arguments are checked at run
time. An invalid enum, a time beyond ±2⁵⁹ µs or a timing beyond ±2⁶⁰ µs aborts, so don't pass
`INT64_MAX` for "never". The count of inputs also aborts if it overflows, which takes over 10¹⁶
calls.

## How it decides

| Binding | It matches when |
|-|-|
| One key, pressed | The key goes down. |
| One key, held | It's down for the tap time. Or other keys go down under it, and all come up before it does. |
| A chord, pressed | Its keys go down within the chord time, in any order but with no other among them, and then stay down together for the chord time. |
| A chord, held | The same, but they stay down together for the tap time. |

Of the bindings that match, the one with most keys wins, then the one in the highest layer that's
on, and then held over pressed. So bind a key both ways to change its tap too. If none matches, the
key stands for itself.

A fast roll can look just like a pressed chord. So a keymap is refused if one is a modifier or a
combination, or turns on a layer where either can be reached with no hold. Make that chord held.

## Type a parenthesis or undo

A combination is one modifier and one other key, such as `COMBINATION(KEY_LEFTCTRL, KEY_Z)`. A
keymap is refused if the first isn't a modifier, or the second is.

The modifier goes down and then the key. They stay down for the desktop to repeat, and come up in
the other order when you let go. Modifiers that you're already holding apply as well. For runs and
repeats, below, a combination counts as its key with its modifier on it.

**Rolling on to the next key ends a combination early,** so "(" rolled into A is "(a". That goes for
a key that's pressed within the tap time of a pressed combination. Once you've held one
deliberately, it stays down, and its modifier acts on other keys too.

## Keep letters as letters while typing

Two more times let what you've just typed settle a key. Each is off if it's zero or left out, and a
negative one is refused. A hold or a chord can be *marked* to work even while you're typing.

```c
taphold_Binding keymap[] = {
    HELD(0, SEND(KEY_LEFTCTRL), KEY_F),              // Control needs a pause after typing.
    MARKED_HELD(0, SEND(KEY_LEFTSHIFT), KEY_D),      // Shift and Escape don't, since these
    MARKED_PRESSED(0, SEND(KEY_ESC), KEY_J, KEY_K),  // macros set `works_while_typing`.
};
taphold_Timing timing = {
    .tap_time = MS(200), .chord_time = MS(40), .typing_time = MS(150), .repeat_time = MS(120)};
```

| A press is | If the press just before it | Then it passes over |
|-|-|-|
| In a run | Typed text, and went down less than the typing time earlier | The holds and chords that aren't marked |
| A repeat | Was a tap of the same key, and came up less than the repeat time earlier | The holds of that key alone, even marked ones |

The bindings that remain decide as above. So in the middle of a sentence F is typed at once, and if
you tap D and press it again, its letter stays down for the desktop to repeat. Text is a letter, a
digit, punctuation or a space, with no modifier but Shift. Anything else ends a run, such as Enter,
the keypad, an arrow, a modifier or Control+C. [NOTES.md](NOTES.md) has the finer points.

A marked binding needs no pause after typing, but its key is held back in a run as at any other
time.

## When there's a loss

A *loss* is when the caller no longer knows which keys are down, and so calls `release_all`. The
daemon does that when Linux reports dropped events, and before it exits or is suspended.

`release_all` first makes the decisions that were due. Nobody can know what you meant by a key
that's still held back after that, so it's typed with no modifier on it but Shift. Layers still
apply, and a combination still has its own modifier. Afterward, every key counts as up.

## Stop or suspend the daemon

The daemon releases its keys before it exits or is suspended. A signal that it was started to ignore
does nothing, so it works under `nohup`. If its output is full, blocking or not, it waits for room
and loses nothing.

| After | It has this long to deliver what it owes | If it can't |
|-|-|-|
| The end of its input | As long as it takes | |
| A signal that would end it, such as SIGTERM | One second | It says so, and exits with code 1 |
| SIGTSTP, SIGTTIN or SIGTTOU | One second | It's suspended, and sends the rest once continued |

Once continued, it carries on with its unread input as if every key were up.

**Keys can still be left down** if:

- The output is closed, or can't be written to. The daemon exits with code 1.
- The output isn't read within that second, or is read too slowly. A full pipe only has room again
  once 4 KB of it has been read. After a suspension, the keys come up when the daemon is continued.
- The daemon gets SIGKILL, or crashes. Under SIGSTOP, its keys stay as they are until it's
  continued.

## What's proved, and what's tested

A *real* key is one that you press, and a *virtual* key is one that the library sends. These are
proved of `push`, `advance` and `release_all`, for every keymap and every sequence of calls:

- **No key gets stuck.** Each virtual key's presses and releases alternate, whatever happens to the
  layers. When no real key is down, no virtual key is.
- **Keys keep their order.** Each real press is used once, in its turn, as itself or as part of a
  binding that names it. Modifiers aside, what comes out is just what those presses meant.
- **Rolls are typing.** A modifier only goes down for a key that was deliberately held, or for a
  single key that's a modifier or a combination without any hold, like a real Shift.
- **No wait is endless.** A call returns a deadline exactly when it's holding a press back.
- **Letters stay letters.** A key that's pressed in a run starts no hold or chord that isn't marked.

The proofs say when a binding may take effect, and not that it must. So it's only tested that a hold
or a chord is recognized, and on time. Nothing is proved of the daemon, or of any other C here.

To check it all, run `stet prove --thorough` and then `stet test --thorough --scripts`.

### What else is proved, and how far

A real key is *deliberately held* if it stays down for the tap time, or if other keys go down under
it and all come up before it does. A *plain* modifier, combination or layer key is one key that
needs no hold, like a real Shift or Fn.

These are proved of the same three calls. For a chord, what they and the rules above say of a real
key being down or held covers just its first key.

- After any call, a virtual key is down only if a real key that can send it is, though a modifier
  may stay down while a press is held back.
- A key isn't taken for a hold if it comes up within the tap time while a later key is still down,
  or if a loss comes that soon. This assumes that no call has already given a time at which its tap
  time was over.
- A modifier only acts on keys that were pressed while its own real key was down. A combination's
  modifier acts on other keys only if its real key was deliberately held.
- If a plain modifier or combination needs a layer, each layer on the way to it was turned on by a
  hold or by a plain layer key.
- A combination's key only goes down while its modifier is down. Where the real key could also send
  that key bare, as with Control+Z on Z, this is proved only of the function that sends it.
- A deadline is later than its call's time, unless that's the largest time there is. It's no later
  than the tap time or the chord time, whichever is longer, after the latest press that's held back.
- A key in a run that no marked binding names is never held back once the keys before it are
  decided.
- No call changes the keymap. The header from `stet release` wrongly lists this as "not proved" of
  `every method`, though it lists it as proved of each call. A header from `stet build` lists every
  claim as not proved, because a build doesn't prove them.

These are proved of less than that:

- **The simplest roll presses no modifier.** [proofs/rolls.stet](proofs/rolls.stet) proves this of
  two keys that are rolled with every other key up, each down for less than the tap time. It doesn't
  cover a plain modifier or combination, in layer 0 or in a layer that the first key turns on as a
  plain layer key.
- **A loss makes no shortcut.** This is proved of the part of `release_all` that follows the
  decisions that were due. No key goes down there under a modifier but Shift, unless its real key is
  bound to just that combination, in a layer that was on for it.

These are proved of the functions that decide what one press means, and only tested of whole
sessions:

- A decision is the same if it's made later, and a wait can't end before its deadline unless a key
  event comes. So a late timer changes nothing.
- The bindings are tried in the order given under "How it decides", and the first that isn't passed
  over or ruled out wins.
- A chord's keys were all down at once, and none of a held chord's keys was rolled.
- With the typing time and the repeat time at zero, no binding is passed over.
- A press that's taken for a repeat isn't a hold of that key alone.
- Trying the bindings allocates no memory. The rest of a call may, as it does to list the layers
  that are held, or the events to send.

### What else is only tested

- A modifier or a layer covers all the keys that are pressed under it, except after a loss. Shift
  stays on even then.
- A virtual key stays down as long as its real one, and a combination ends early only where it has
  to. Its key comes up before its modifier.
- A chord's keys went down within the chord time and stayed together long enough, and it ends when
  any of them comes up.
- Runs end where they should, the right presses are repeats, and the right keymaps are accepted.
- The right keys count as modifiers, Shift or text. The proofs take those lists from the code.

The tests have examples, random sessions for each rule, and a comparison with a plain version that
sees the whole session at once. The sessions include a real Shift, losses, early and missed timers,
marks, combinations, typing and repeat times, and a chord time that's shorter than the tap time,
equal or longer.

test/hosts.sh tests the C callers under sanitizers, and the daemon through pipes. That includes each
signal, ignored or not, and pipes and sockets that are full, blocking or not.
