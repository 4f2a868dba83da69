// Turns Linux input events into calls of the library, and its answers back into events.
#ifndef DAEMON_REWRITER_H
#define DAEMON_REWRITER_H

#include <err.h>
#include <linux/input.h>
#include <stdlib.h>

#include "keymap.h"
#include "outbox.h"
#include "timers.h"

enum { VALUE_RELEASE, VALUE_PRESS, VALUE_REPEAT };

struct rewriter {
  taphold_Resolver resolver;
  taphold_Moment now;  // This and the deadline are on the clock that stamps the input.
  taphold_MomentOrNone deadline;
  int timer;  // When this is readable, call `reach_deadline`.
  struct outbox outbox;
};

static struct rewriter new_rewriter(void) {
  taphold_ResolverOrBadKeymap made =
      taphold_Resolver_new((taphold_BindingSlice){keymap, COUNT(keymap)}, &timing);
  if (made.kind != taphold_ResolverOrBadKeymap_ok) {
    taphold_Text message = taphold_describe(&made.failed);
    errx(2, "%.*s", (int)message.size, message.data);
  }
  return (struct rewriter){.resolver = made.ok, .timer = new_timer()};
}

static void drop_rewriter(struct rewriter *rewriter) {
  free(rewriter->outbox.events);
  taphold_drop_Resolver(&rewriter->resolver);
}

static void add_event(struct rewriter *rewriter, uint16_t type, uint16_t code, int32_t value) {
  struct input_event event = {.type = type, .code = code, .value = value};
  event.input_event_sec = rewriter->now / SECOND;
  event.input_event_usec = rewriter->now % SECOND;
  add_to_outbox(&rewriter->outbox, event);
}

// Adds the events, and sets or stops the timer. That's relative, so any clock may stamp the input.
static void act_on(struct rewriter *rewriter, taphold_Output output) {
  for (size_t i = 0; i < output.events.size; i++) {
    taphold_KeyEvent event = output.events.data[i];
    int value = event.motion == taphold_Motion_press ? VALUE_PRESS : VALUE_RELEASE;
    add_event(rewriter, EV_KEY, event.key, value);
    add_event(rewriter, EV_SYN, SYN_REPORT, 0);
  }

  rewriter->deadline = output.deadline;
  set_timer(rewriter->timer, output.deadline.is_some ? output.deadline.value - rewriter->now : 0);
  taphold_drop_Output(&output);
}

static void advance(struct rewriter *rewriter) {
  act_on(rewriter, taphold_Resolver_advance(&rewriter->resolver, rewriter->now));
}

static void reach_deadline(struct rewriter *rewriter) {
  rewriter->now = rewriter->deadline.value;
  advance(rewriter);
}

// The time stays as it was, since the keys may have come up long before now.
static void release_all(struct rewriter *rewriter) {
  act_on(rewriter, taphold_Resolver_release_all(&rewriter->resolver, rewriter->now));
}

static __int128 time_of(struct input_event event) {
  return (__int128)event.input_event_sec * SECOND + event.input_event_usec;
}

// The library aborts on a time that's further from 0 than this.
static bool has_valid_time(struct input_event event) {
  const taphold_Moment max_time = (int64_t)1 << 59;
  return -max_time <= time_of(event) && time_of(event) <= max_time;
}

// Takes an event that has a valid time. Repeats are dropped, since the desktop makes its own for
// the virtual key that's down.
static void rewrite(struct rewriter *rewriter, struct input_event event) {
  if (event.type == EV_SYN && event.code == SYN_DROPPED) {
    release_all(rewriter);
    return;
  }

  // Input is read before the timer, so this event may be from after the deadline.
  rewriter->now = time_of(event);
  if (rewriter->deadline.is_some && rewriter->deadline.value <= rewriter->now) advance(rewriter);

  if (event.type != EV_KEY) {
    add_event(rewriter, event.type, event.code, event.value);
  } else if (event.value != VALUE_REPEAT) {
    taphold_Motion motion =
        event.value == VALUE_RELEASE ? taphold_Motion_release : taphold_Motion_press;
    act_on(rewriter, taphold_Resolver_push(&rewriter->resolver, event.code, motion, rewriter->now));
  }
}

#endif
