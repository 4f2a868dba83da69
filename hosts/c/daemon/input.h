// Puts events together from standard input, since a pipe may deliver one in pieces.
#ifndef DAEMON_INPUT_H
#define DAEMON_INPUT_H

#include <errno.h>
#include <linux/input.h>
#include <unistd.h>

struct input { struct input_event event; size_t bytes_read; };

// After READ_FAILED, `errno` says why.
enum reading { WHOLE_EVENT, NO_EVENT_YET, END_OF_INPUT, READ_FAILED };

static enum reading read_input(struct input *input) {
  char *rest = (char *)&input->event + input->bytes_read;
  ssize_t size = read(STDIN_FILENO, rest, sizeof input->event - input->bytes_read);
  if (size < 0) return errno == EINTR ? NO_EVENT_YET : READ_FAILED;
  if (size == 0) return END_OF_INPUT;

  input->bytes_read += size;
  if (input->bytes_read < sizeof input->event) return NO_EVENT_YET;

  input->bytes_read = 0;
  return WHOLE_EVENT;
}

#endif
