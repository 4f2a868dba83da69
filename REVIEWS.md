# Reviews

## 2027-01-08, after combinations
One small bug in the daemon, and none found in the library. Below, `+u@250` is U going down at
250 ms, with the daemon's keymap and timing.

### What was tried
- README.md's build, the demo, and the ticket's eight cases, through the released C library.
- Combinations against rolls, runs, repeats, layers, chords, a real Shift and `release_all`, at the
  edge of the tap time, and sharing a key or a modifier. Also the largest times and timings.
- 122,000 random keymaps, each with a session full of ties. No key stuck, a combination's key never
  went down without its modifier or came up after it, and no rolled key got another's modifier.
  Missing every timer, shuffling the bindings or shifting the clock changed nothing.
- The daemon with a cut event, lost events, a wheel, a stalled pipe, ignored signals, its own output
  as input, and 767 keys down. It took 500,000 events in about a second, and its memory didn't grow.

### Bugs
1. **The daemon exits on a signal that it was started to ignore, so `nohup` doesn't keep it alive.**
   - Input: run `nohup out/daemon` between two pipes. Write `+a@0 -a@50`, send it SIGHUP as a closing
     terminal does, and then write `+b@1000 -b@1050`.
   - Right answer: it carries on, and sends both A and B, as `nohup cat` does. NOTES.md has it exit
     on a signal "that would end it", and an ignored one wouldn't.
   - What it did: it sent A, and exited at the signal with code 0 and no message. B was never sent,
     so the typist loses the keyboard that went through it. It does the same on an ignored SIGINT
     (`trap "" INT`), which is how a shell script starts a background job.

### For the owner to decide
README.md or NOTES.md names each of these gaps, so they aren't counted as bugs. But each could hurt.

1. **A parenthesis straight after a word comes out as " u".** The daemon's Space isn't marked, so
   `+a@0 -a@60 +space@100 +u@400 -u@450 -space@500` types "a u", and leaves Space down to repeat.
   Undo likewise types " z". So "foo(" needs a pause of 150 ms before Space. Should it be marked?
2. **A slow undo puts Control on the next letter.** `+space@0 +z@250 -space@300 +w@450 -z@470` sends
   Control+W, which closes a window. With W at 449 it's a plain W. This is NOTES.md's question 1.
3. **A held combination gives its modifier only to keys that are sent before it's let go.** With C
   held as Control+C, `+c@0 +w@50 -w@80 -c@120` is Control+C and then a plain W. With `-c@220`, it's
   Control+C and then Control+W.
4. **A pressed chord can't be "(",** though the ticket lets a combination go in any binding. Nor can
   one turn on the daemon's layer 1, now that it has combinations. This is NOTES.md's question 2.
5. **Late input or a clock step turns a roll into a shortcut.** `+f@0 +c@60 -f@90 -c@150` gave
   Control+C when the pipe to the daemon stalled for 300 ms before the releases. It does too if the
   clock steps forward after F goes down, and Linux stamps events with the wall clock by default.
6. **A combination's key stays down if another key holds it too.** `+9@0 +space@200 +u@450 -u@500`
   releases only Shift at 500, so the desktop goes on to repeat "9" until the real 9 comes up.
