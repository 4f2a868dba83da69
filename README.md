# taphold

A library for a keyboard daemon in C. It rewrites a live stream of key events so that comfortable
keys double as modifiers, chords and temporary layers, and tells those from fast, overlapping
typing. The daemon keeps the keyboards and the clock. Keys are Linux key codes.

## Build it and try it

    stet release taphold.stet --lib c -o out
    cc -O2 -iquote out hosts/c/demo.c out/libtaphold.a -o out/demo
    out/demo

The demo prints each real event and what the library returns for it. It begins with F rolled into C,
and then F held around C:

       0 ms  +f     ->
      60 ms  +c     ->
      90 ms  -f     -> +f -f +c
     150 ms  -c     -> -c
    1000 ms  +f     ->
    1060 ms  +c     ->
    1120 ms  -c     ->
    1150 ms  -f     -> +ctrl +c -c -ctrl

[hosts/c/daemon.c](hosts/c/daemon.c) builds the same way. It's a small live caller with a home-row
keymap and a timer, which reads `struct input_event`s from standard input and writes them to
standard output. It doesn't grab a keyboard or open uinput itself.

## Call it

Start from [hosts/c/demo.c](hosts/c/demo.c). A keymap is an array of bindings, each with a layer, an
effect and its keys. These macros are in [hosts/c/bindings.h](hosts/c/bindings.h).

```c
taphold_Binding keymap[] = {
    HELD(0, SEND(KEY_LEFTCTRL), KEY_F),       // F is Control if held, and still F if tapped.
    PRESSED(0, SEND(KEY_ESC), KEY_J, KEY_K),  // J and K together are Escape.
    HELD(0, LAYER(1), KEY_SPACE),             // Holding Space turns on layer 1,
    PRESSED(1, SEND(KEY_DOWN), KEY_J),        // where J is the down arrow.
};
taphold_Timing timing = {.tap_time = MS(200), .chord_time = MS(40)};
```

| Call | When |
|-|-|
| `taphold_Resolver_new(bindings, &timing)` | At the start. If it fails, `taphold_describe` says why. |
| `taphold_Resolver_push(&resolver, key, motion, time)` | For each real press or release |
| `taphold_Resolver_advance(&resolver, now)` | At the deadline, after pushing any earlier events |
| `taphold_Resolver_release_all(&resolver, now)` | Before you exit, or if a keyboard is lost |
| `taphold_drop_Resolver(&resolver)` | At the end |

The middle three return the `events` to send and the next `deadline`, if there is one. Free that
with `taphold_drop_Output`. Times are microseconds on any one clock, ideally a monotonic one. Use a
resolver from one thread at a time. In ordinary typing an event takes about 125 ns, and that grows
with the number of bindings, and of keys that are down or held back.

## How it decides

| Binding | It matches when |
|-|-|
| One key, pressed | The key goes down. |
| One key, held | It's down for the tap time. Or other keys go down under it, and all come up before it does. |
| A chord, pressed | Its keys go down within the chord time, in any order but with no other among them, and then stay down together for the chord time. |
| A chord, held | The same, but they stay down together for the tap time. |

Of the bindings that match, the one with most keys wins, then the one in the highest layer that's
on, and then held over pressed. So bind a key both ways to change its tap too. If none matches, the
key stands for itself.

## What's proved, and what's tested

These are proved for every keymap and every sequence of calls:

- **No stuck keys.** In the events returned, each key's presses and releases alternate, whatever
  happens to the layers. Whenever no real key is down, no virtual key is.
- **Order.** Each real press is used once, in its turn, as itself or as part of a binding that names
  it. The letters returned are exactly those decisions' letters, in that order.
- **No endless wait.** A call returns a deadline exactly when it's holding a press back. The deadline
  is later than that call's time, unless that's the largest time there is.

**Rolls are typing** is proved of the function that makes each decision. A key that comes up within
the tap time, while a later key is still down, is never read as a hold, or as part of a chord that's
a modifier. Recording the times and the order for that function is only tested.

Also only tested: which keymaps are accepted, which keys count as modifiers, that the right binding
wins, that a modifier or a layer covers just the keys pressed under it, that a key comes up promptly
while others are down, and that an early or late timer changes nothing. The tests have examples,
random sessions for each rule, and a comparison with a plain version that sees the whole session at
once. test/hosts.sh tests the C callers under sanitizers, and the daemon through pipes. Nothing has
been tried on a real keyboard.

Arguments from C are checked at run time. An invalid enum, or a time beyond ±2⁵⁹ µs, aborts.
