// Plays a roll, a hold, a chord and a layer, and prints what the library makes of each event.
#include <stdio.h>

#include "bindings.h"

static const char *const names[] = {
    [KEY_C] = "c",         [KEY_F] = "f",       [KEY_J] = "j",           [KEY_K] = "k",
    [KEY_SPACE] = "space", [KEY_DOWN] = "down", [KEY_LEFTCTRL] = "ctrl", [KEY_ESC] = "esc",
};

static const struct step { int ms; char sign; uint16_t key; } steps[] = {
    {0, '+', KEY_F},        {60, '+', KEY_C},   {90, '-', KEY_F},       {150, '-', KEY_C},
    {1000, '+', KEY_F},     {1060, '+', KEY_C}, {1120, '-', KEY_C},     {1150, '-', KEY_F},
    {2000, '+', KEY_J},     {2010, '+', KEY_K}, {2090, '-', KEY_J},     {2100, '-', KEY_K},
    {3000, '+', KEY_SPACE}, {3300, '+', KEY_J}, {3400, '-', KEY_SPACE}, {3500, '-', KEY_J},
};

// A daemon would write these events to its virtual keyboard.
static taphold_MomentOrNone show(taphold_Output output) {
  for (size_t i = 0; i < output.events.size; i++) {
    taphold_KeyEvent event = output.events.data[i];
    printf(" %c%s", event.motion == taphold_Motion_press ? '+' : '-', names[event.key]);
  }
  putchar('\n');

  taphold_MomentOrNone deadline = output.deadline;
  taphold_drop_Output(&output);
  return deadline;
}

int main(void) {
  taphold_Binding keymap[] = {
      HELD(0, SEND(KEY_LEFTCTRL), KEY_F),
      PRESSED(0, SEND(KEY_ESC), KEY_J, KEY_K),
      HELD(0, LAYER(1), KEY_SPACE),
      PRESSED(1, SEND(KEY_DOWN), KEY_J),
  };
  taphold_Timing timing = {.tap_time = MS(200), .chord_time = MS(40)};
  taphold_ResolverOrBadKeymap made =
      taphold_Resolver_new((taphold_BindingSlice){keymap, COUNT(keymap)}, &timing);
  if (made.kind != taphold_ResolverOrBadKeymap_ok) return 1;

  taphold_MomentOrNone deadline = {.is_some = false};
  for (const struct step *step = steps; step < steps + COUNT(steps); step++) {
    while (deadline.is_some && deadline.value <= MS(step->ms)) {
      printf("%4d ms  timer  ->", (int)(deadline.value / MS(1)));
      deadline = show(taphold_Resolver_advance(&made.ok, deadline.value));
    }

    printf("%4d ms  %c%-5s ->", step->ms, step->sign, names[step->key]);
    taphold_Motion motion = step->sign == '+' ? taphold_Motion_press : taphold_Motion_release;
    deadline = show(taphold_Resolver_push(&made.ok, step->key, motion, MS(step->ms)));
  }

  taphold_drop_Resolver(&made.ok);
}
