// A small daemon. It reads Linux input events from standard input, and writes the rewritten ones to
// standard output, so it goes between a program that grabs a keyboard and one that feeds uinput.
// Its keymap is in daemon/keymap.h. This file has its loop, and the ways that it stops.
#include <err.h>
#include <errno.h>
#include <poll.h>
#include <stdlib.h>
#include <string.h>
#include <unistd.h>

#include "daemon/input.h"
#include "daemon/rewriter.h"
#include "daemon/signals.h"

enum { NO_FILE = -1 };  // `poll` passes over this.

struct daemon {
  struct input input;
  struct rewriter rewriter;
  struct ticker ticker;
  int grace_timer;  // This times the second after a signal.
  int ends_or_suspends, ends_or_continues;  // These are from `catch_signals`.
  bool has_input_ended;
  int exit_code;
};

// Returns whether the output has taken all that it's owed.
static bool send_events(struct daemon *daemon) {
  return send_outbox(&daemon->rewriter.outbox, &daemon->ticker);
}

// Waits until any of these is ready, and returns the index of the first that is.
static size_t first_ready(struct daemon *daemon, struct pollfd *waits, size_t count) {
  while (poll(waits, count, -1) < 0) {
    if (errno != EINTR) {
      warn("poll");
      release_all(&daemon->rewriter);
      send_events(daemon);
      exit(1);
    }
    set_ticker(&daemon->ticker, false);  // Stopping it after each write would slow a backlog.
  }

  size_t first = 0;
  while (!waits[first].revents) first++;
  return first;
}

// Releases every key, and returns whether the output took all that it's owed within a second. It
// gives up sooner if the file `unless` becomes readable.
static bool wind_down(struct daemon *daemon, int unless) {
  set_timer(daemon->grace_timer, SECOND);
  release_all(&daemon->rewriter);

  enum { UNLESS, GRACE, ROOM };
  struct pollfd waits[] = {
      [UNLESS] = {unless, POLLIN, 0},
      [GRACE] = {daemon->grace_timer, POLLIN, 0},
      [ROOM] = {STDOUT_FILENO, POLLOUT, 0},
  };
  while (!send_events(daemon)) {
    size_t ready = first_ready(daemon, waits, COUNT(waits));
    if (ready == UNLESS) return false;
    if (ready == GRACE) return send_events(daemon);  // A socket can have room before it says so.
  }
  return true;
}

// Winds down and is suspended, unless it's told to end or to continue first.
static void suspend(struct daemon *daemon) {
  wind_down(daemon, daemon->ends_or_continues);
  if (!is_pending(ENDS_IT | CONTINUES_IT)) be_suspended();
}

// Standard error may be stalled too, and mustn't hold the daemon up.
static void complain(struct daemon *daemon, const char *problem, const char *detail) {
  set_ticker(&daemon->ticker, true);
  warnx("%s: %s", problem, detail);
}

// Winds down for good, and returns the exit code.
static int end_by_signal(struct daemon *daemon) {
  if (wind_down(daemon, NO_FILE)) return daemon->exit_code;

  complain(daemon, "the output is still full", "keys may be left down");
  return 1;
}

// Releases every key. The daemon exits once the output has taken that, however long it takes.
static void end_input(struct daemon *daemon) {
  release_all(&daemon->rewriter);
  daemon->has_input_ended = true;
}

static void give_up_on_input(struct daemon *daemon, const char *reason) {
  complain(daemon, "can't read the input", reason);
  daemon->exit_code = 1;
  end_input(daemon);
}

static void take_input(struct daemon *daemon) {
  switch (read_input(&daemon->input)) {
    case WHOLE_EVENT:
      if (has_valid_time(daemon->input.event)) {
        rewrite(&daemon->rewriter, daemon->input.event);
      } else {
        give_up_on_input(daemon, "Numerical result out of range");
      }
      break;
    case NO_EVENT_YET:
      break;
    case END_OF_INPUT:
      end_input(daemon);
      break;
    case READ_FAILED:
      give_up_on_input(daemon, strerror(errno));
      break;
  }
}

// Runs until a signal ends it, or the input has ended and all is sent. Returns the exit code.
static int run(struct daemon *daemon) {
  for (;;) {
    bool is_stalled = !send_events(daemon);
    if (!is_stalled && daemon->has_input_ended) return daemon->exit_code;

    // No input is read until the output has taken what it's owed. Input comes before the timer,
    // since it may have a release from before the deadline.
    enum { SIGNAL, ROOM, INPUT, TIMER };
    struct pollfd waits[] = {
        [SIGNAL] = {daemon->ends_or_suspends, POLLIN, 0},
        [ROOM] = {is_stalled ? STDOUT_FILENO : NO_FILE, POLLOUT, 0},
        [INPUT] = {is_stalled ? NO_FILE : STDIN_FILENO, POLLIN, 0},
        [TIMER] = {is_stalled ? NO_FILE : daemon->rewriter.timer, POLLIN, 0},
    };
    switch (first_ready(daemon, waits, COUNT(waits))) {
      case SIGNAL:
        if (is_pending(ENDS_IT)) return end_by_signal(daemon);
        suspend(daemon);
        break;
      case ROOM:
        break;
      case INPUT:
        take_input(daemon);
        break;
      case TIMER:
        reach_deadline(&daemon->rewriter);
        break;
    }
  }
}

int main(void) {
  struct daemon daemon = {
      .rewriter = new_rewriter(),
      .grace_timer = new_timer(),
      .ends_or_suspends = catch_signals(ENDS_IT | SUSPENDS_IT),
      .ends_or_continues = catch_signals(ENDS_IT | CONTINUES_IT),
      .ticker = new_ticker(),
  };
  block_reserved_signals();

  int code = run(&daemon);
  drop_rewriter(&daemon.rewriter);
  return code;
}
