// Shorthand for writing a keymap in C. Each binding is a layer, an effect and one or more keys.
#ifndef BINDINGS_H
#define BINDINGS_H

#include <linux/input-event-codes.h>

#include "taphold.h"

#define PRESSED(layer, effect, ...) \
  BINDING(false, taphold_Trigger_pressed, layer, effect, __VA_ARGS__)
#define HELD(layer, effect, ...) BINDING(false, taphold_Trigger_held, layer, effect, __VA_ARGS__)

// The same, but marked, so that a press can start them even in a run of typing.
#define MARKED_PRESSED(layer, effect, ...) \
  BINDING(true, taphold_Trigger_pressed, layer, effect, __VA_ARGS__)
#define MARKED_HELD(layer, effect, ...) \
  BINDING(true, taphold_Trigger_held, layer, effect, __VA_ARGS__)

#define SEND(code) ((taphold_Effect){.kind = taphold_Effect_key, .key = (code)})
#define LAYER(number) ((taphold_Effect){.kind = taphold_Effect_layer, .layer = (number)})
#define COMBINATION(modifier_code, code)                \
  ((taphold_Effect){.kind = taphold_Effect_combination, \
                    .combination = {.modifier = (modifier_code), .key = (code)}})

#define COUNT(array) (sizeof(array) / sizeof *(array))
#define MS(count) ((int64_t)(count) * 1000)

#define BINDING(mark, how, where, what, ...)                                          \
  {                                                                                   \
    .layer = (where), .trigger = (how), .effect = what, .works_while_typing = (mark), \
    .keys = {(uint16_t[]){__VA_ARGS__}, COUNT(((uint16_t[]){__VA_ARGS__})), 0}        \
  }

#endif
