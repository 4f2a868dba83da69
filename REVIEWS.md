# Reviews

Both bugs below have been fixed since, and so have the second look's questions 1 and 5. The owner
has kept the rest as built. NOTES.md has today's rules.

## 2027-01-08, after combinations
One small bug in the daemon, and none found in the library. Below, `+u@250` is U going down at
250 ms, with the daemon's keymap and timing.

### What was tried
- README.md's build, the demo, and the ticket's eight cases, through the released C library.
- Combinations against rolls, runs, repeats, layers, chords, a real Shift and `release_all`, at the
  edge of the tap time, and sharing a key or a modifier. Also the largest times and timings.
- 122,000 random keymaps, each with a session full of ties. No key stuck, a combination's key never
  went down without its modifier or came up after it, and no rolled key got another's modifier.
  Missing every timer, shuffling the bindings or shifting the clock changed nothing.
- The daemon with a cut event, lost events, a wheel, a stalled pipe, ignored signals, its own output
  as input, and 767 keys down. It took 500,000 events in about a second, and its memory didn't grow.

### Bugs
1. **The daemon exits on a signal that it was started to ignore, so `nohup` doesn't keep it alive.**
   - Input: run `nohup out/daemon` between two pipes. Write `+a@0 -a@50`, send it SIGHUP as a closing
     terminal does, and then write `+b@1000 -b@1050`.
   - Right answer: it carries on, and sends both A and B, as `nohup cat` does. NOTES.md has it exit
     on a signal "that would end it", and an ignored one wouldn't.
   - What it did: it sent A, and exited at the signal with code 0 and no message. B was never sent,
     so the typist loses the keyboard that went through it. It does the same on an ignored SIGINT
     (`trap "" INT`), which is how a shell script starts a background job.

### For the owner to decide
README.md or NOTES.md names each of these gaps, so they aren't counted as bugs. But each could hurt.

1. **A parenthesis straight after a word comes out as " u".** The daemon's Space isn't marked, so
   `+a@0 -a@60 +space@100 +u@400 -u@450 -space@500` types "a u", and leaves Space down to repeat.
   Undo likewise types " z". So "foo(" needs a pause of 150 ms before Space. Should it be marked?
2. **A slow undo puts Control on the next letter.** `+space@0 +z@250 -space@300 +w@450 -z@470` sends
   Control+W, which closes a window. With W at 449 it's a plain W. This is NOTES.md's question 1.
3. **A held combination gives its modifier only to keys that are sent before it's let go.** With C
   held as Control+C, `+c@0 +w@50 -w@80 -c@120` is Control+C and then a plain W. With `-c@220`, it's
   Control+C and then Control+W.
4. **A pressed chord can't be "(",** though the ticket lets a combination go in any binding. Nor can
   one turn on the daemon's layer 1, now that it has combinations. This is NOTES.md's question 2.
5. **Late input or a clock step turns a roll into a shortcut.** `+f@0 +c@60 -f@90 -c@150` gave
   Control+C when the pipe to the daemon stalled for 300 ms before the releases. It does too if the
   clock steps forward after F goes down, and Linux stamps events with the wall clock by default.
6. **A combination's key stays down if another key holds it too.** `+9@0 +space@200 +u@450 -u@500`
   releases only Shift at 500, so the desktop goes on to repeat "9" until the real 9 comes up.

## 2027-01-08, a second look at the same code
One more small bug in the daemon, and again none found in the library. The bug and the six gaps
above are still open. The notation is the same.

### What was tried
- 60,000 random keymaps and sessions against a separate model of README.md's and NOTES.md's rules,
  with all nine modifiers, key codes from 0 to 65535, any layers, and chords of up to five keys.
  Every event and its time agreed, and so did the two on which keymaps to refuse.
- Each of those resolvers used again after `release_all`, on a clock that often goes backward. It
  answered as a new one does, no key stuck, and missing every timer changed nothing.
- The released library as other C programs would use it: from a shared object, with keymaps built in
  dirty memory and then freed, with an empty keymap, and handed between threads, eight at a time.
  Memory didn't grow over a million calls of `new`. With 200,000 bindings an event took 2 ms, and
  40,000 presses held back at once took 3 s in all.
- The daemon with a keyboard's whole frames, including scan codes, auto-repeats, LEDs and a mouse.
  It agreed with the library on 200,000 key events from a file. In 54 s of typing in real time it
  agreed too, and sent each key within 2 ms of its time. Then with its output stalled, and suspended.

### Bugs
1. **While its output is stalled, the daemon can't be stopped except by SIGKILL.**
   - Input: run `out/daemon` between two pipes, and leave its output open but unread, as when the
     program that feeds uinput hangs. Tap A 400 times, each event with its `MSC_SCAN` and its
     `SYN_REPORT`. The pipe is full at the 341st tap. Then send SIGTERM.
   - Right answer: it exits soon, even if it can't deliver its releases. NOTES.md has it exit "on
     any signal that would end it", and `cat` in its place ends at once.
   - What it did: it was still running 60 s later, and after a second SIGTERM and the end of its
     input. SIGINT, SIGHUP and SIGQUIT didn't end it either. It exited only once its output was read.
     So a script that stops it and waits will hang, just when the keyboard has gone dead.

### For the owner to decide
None is counted as a bug, since each may be what you want. But each could hurt.

1. **Losing input while reaching for a second modifier sends a shortcut.** `+f@0 +d@250`, on the way
   to Control+Shift, and then `release_all` at 300 sends Control+D, which closes a terminal. The
   daemon does so on `SYN_DROPPED` and at the end of its input. Two rules in NOTES.md meet here:
   `release_all` doesn't "make a shortcut of" an ambiguous key, but a modifier lasts for the keys
   that were pressed under it. The second wins. Should it?
2. **A quick or uneven shortcut with two home-row keys types a letter, and fires another shortcut.**
   - Alt+Tab within the tap time, `+s@0 +d@10 +tab@80 -tab@120 -s@150 -d@160`, is "s" and Shift+Tab.
     So is a slow one with D 45 ms after S, which also leaves S down to repeat.
   - Control+Shift+T, `+f@0 +d@20 +t@120 -t@150 -f@180 -d@190`, is "fT". It works if D comes up first.
3. **The mouse overtakes a key that's held back, and its own button.** With `+f@0`, a drag from 50 to
   150 ms comes out as the movement and then a Control+click, so it clicks where the drag ended. With
   `+f@0 -f@180`, a wheel at 100 scrolls with no Control, and then "f" is typed.
4. **After lost events, a modifier that's still held stays off.** `+ctrl@0`, `SYN_DROPPED` at 300 and
   `+c@400` types a plain "c" over the selection, even after an auto-repeat shows Control to be down.
5. **The daemon can stop with keys down.** Suspended by SIGTSTP after `+space@0 +z@250`, it leaves
   Control and Z down until it's continued. That's the signal that its own undo would send if typed
   into its terminal. And if its output is non-blocking and fills, it exits with code 1 and releases
   nothing, which left Shift and A down.
