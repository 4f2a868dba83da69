// The events that standard output is owed, which wait here while it's full.
#ifndef DAEMON_OUTBOX_H
#define DAEMON_OUTBOX_H

#include <err.h>
#include <errno.h>
#include <linux/input.h>
#include <stdlib.h>
#include <unistd.h>

#include "timers.h"

struct outbox { struct input_event *events; size_t count, capacity, bytes_sent; };

static void add_to_outbox(struct outbox *outbox, struct input_event event) {
  if (outbox->count == outbox->capacity) {
    outbox->capacity = 2 * outbox->capacity + 16;
    outbox->events = reallocarray(outbox->events, outbox->capacity, sizeof event);
    if (!outbox->events) err(1, "reallocarray");
  }
  outbox->events[outbox->count++] = event;
}

// Writes what the output has room for, an event at a time, and returns whether that was all.
static bool send_outbox(struct outbox *outbox, struct ticker *ticker) {
  const size_t event_size = sizeof *outbox->events;
  while (outbox->bytes_sent < outbox->count * event_size) {
    set_ticker(ticker, true);
    char *rest = (char *)outbox->events + outbox->bytes_sent;
    ssize_t size = write(STDOUT_FILENO, rest, event_size - outbox->bytes_sent % event_size);
    if (size < 0 && (errno == EAGAIN || errno == EINTR)) return false;
    if (size < 0) err(1, "write");
    outbox->bytes_sent += size;
  }

  outbox->count = outbox->bytes_sent = 0;
  return true;
}

#endif
