// The daemon's keymap and timing. To have your own, change this file and build the daemon again.
// README.md says what each line means.
#ifndef DAEMON_KEYMAP_H
#define DAEMON_KEYMAP_H

#include "../bindings.h"

static const taphold_Binding keymap[] = {
    HELD(0, SEND(KEY_LEFTCTRL), KEY_F),
    HELD(0, SEND(KEY_RIGHTCTRL), KEY_J),
    MARKED_HELD(0, SEND(KEY_LEFTSHIFT), KEY_D),
    MARKED_HELD(0, SEND(KEY_RIGHTSHIFT), KEY_K),
    HELD(0, SEND(KEY_LEFTALT), KEY_S, KEY_D),
    MARKED_PRESSED(0, SEND(KEY_ESC), KEY_J, KEY_K),

    HELD(0, LAYER(1), KEY_SPACE),
    PRESSED(1, SEND(KEY_LEFT), KEY_H),
    PRESSED(1, SEND(KEY_DOWN), KEY_J),
    PRESSED(1, SEND(KEY_UP), KEY_K),
    PRESSED(1, SEND(KEY_RIGHT), KEY_L),
    PRESSED(1, COMBINATION(KEY_LEFTSHIFT, KEY_9), KEY_U),
    PRESSED(1, COMBINATION(KEY_LEFTSHIFT, KEY_0), KEY_I),
    PRESSED(1, COMBINATION(KEY_LEFTCTRL, KEY_Z), KEY_Z),
};

static const taphold_Timing timing = {
    .tap_time = MS(200), .chord_time = MS(40), .typing_time = MS(150), .repeat_time = MS(120)};

#endif
