// A small daemon. It reads Linux input events from standard input, and writes the rewritten ones to
// standard output, so it goes between a program that grabs a keyboard and one that feeds uinput.
#include <err.h>
#include <errno.h>
#include <linux/input.h>
#include <poll.h>
#include <signal.h>
#include <stdlib.h>
#include <string.h>
#include <sys/timerfd.h>
#include <time.h>
#include <unistd.h>

#include "daemon/keymap.h"
#include "daemon/signals.h"

enum { SECOND = 1000000 };
enum { NO_FILE = -1 };  // `poll` passes over this.
enum { VALUE_RELEASE, VALUE_PRESS, VALUE_REPEAT };

// The library aborts on a time that's further from 0 than this.
static const taphold_Moment max_time = (int64_t)1 << 59;

// The events that the output is owed. No input is read until it has taken them.
struct outbox { struct input_event *events; size_t count, capacity, bytes_sent; };

// Interrupts a blocking write every 20 ms, so that the daemon can look for signals. Making the
// output non-blocking would do so for every program that shares it.
struct ticker { timer_t timer; bool is_on; };

struct daemon {
  taphold_Resolver resolver;
  taphold_Moment now;  // This and the deadline are on the clock that stamps the input.
  taphold_MomentOrNone deadline;
  int timer;
  int grace_timer;  // This times the second after a signal.
  int ends_or_suspends, ends_or_continues;  // These are from `catch_signals`.
  struct input_event input;
  size_t bytes_read;
  struct outbox outbox;
  struct ticker ticker;
};

static taphold_Resolver new_resolver(void) {
  taphold_ResolverOrBadKeymap made =
      taphold_Resolver_new((taphold_BindingSlice){keymap, COUNT(keymap)}, &timing);
  if (made.kind != taphold_ResolverOrBadKeymap_ok) {
    taphold_Text message = taphold_describe(&made.failed);
    errx(2, "%.*s", (int)message.size, message.data);
  }
  return made.ok;
}

static void on_tick(int number) { (void)number; }

// It uses SIGURG, which does nothing to a program anyway.
static struct ticker new_ticker(void) {
  sigset_t ticks;
  sigemptyset(&ticks);
  sigaddset(&ticks, SIGURG);
  sigaction(SIGURG, &(struct sigaction){.sa_handler = on_tick}, NULL);
  sigprocmask(SIG_UNBLOCK, &ticks, NULL);

  struct ticker ticker = {0};
  struct sigevent tick = {.sigev_notify = SIGEV_SIGNAL, .sigev_signo = SIGURG};
  if (timer_create(CLOCK_MONOTONIC, &tick, &ticker.timer) < 0) err(1, "timer_create");
  return ticker;
}

static void set_ticker(struct ticker *ticker, bool is_on) {
  if (ticker->is_on == is_on) return;

  ticker->is_on = is_on;
  struct timespec period = {0, is_on ? MS(20) * 1000 : 0};
  struct itimerspec setting = {period, period};
  if (timer_settime(ticker->timer, 0, &setting, NULL) < 0) err(1, "timer_settime");
}

static int new_timer(void) {
  int timer = timerfd_create(CLOCK_MONOTONIC, 0);
  if (timer < 0) err(1, "timerfd_create");
  return timer;
}

// A wait of 0 stops it.
static void set_timer(int timer, int64_t wait) {
  struct itimerspec setting = {.it_value = {wait / SECOND, wait % SECOND * 1000}};
  if (timerfd_settime(timer, 0, &setting, NULL) < 0) err(1, "timerfd_settime");
}

static void add_event(struct daemon *daemon, uint16_t type, uint16_t code, int32_t value) {
  struct input_event event = {.type = type, .code = code, .value = value};
  event.input_event_sec = daemon->now / SECOND;
  event.input_event_usec = daemon->now % SECOND;

  struct outbox *outbox = &daemon->outbox;
  if (outbox->count == outbox->capacity) {
    outbox->capacity = 2 * outbox->capacity + 16;
    outbox->events = reallocarray(outbox->events, outbox->capacity, sizeof event);
    if (!outbox->events) err(1, "reallocarray");
  }
  outbox->events[outbox->count++] = event;
}

// Writes what the output has room for, an event at a time, and returns whether that was all.
static bool send_events(struct daemon *daemon) {
  struct outbox *outbox = &daemon->outbox;
  const size_t event_size = sizeof *outbox->events;
  while (outbox->bytes_sent < outbox->count * event_size) {
    set_ticker(&daemon->ticker, true);
    char *rest = (char *)outbox->events + outbox->bytes_sent;
    ssize_t size = write(STDOUT_FILENO, rest, event_size - outbox->bytes_sent % event_size);
    if (size < 0 && (errno == EAGAIN || errno == EINTR)) return false;
    if (size < 0) err(1, "write");
    outbox->bytes_sent += size;
  }

  outbox->count = outbox->bytes_sent = 0;
  return true;
}

// Adds the events, and sets or stops the timer. That's relative, so any clock may stamp the input.
static void act_on(struct daemon *daemon, taphold_Output output) {
  for (size_t i = 0; i < output.events.size; i++) {
    taphold_KeyEvent event = output.events.data[i];
    int value = event.motion == taphold_Motion_press ? VALUE_PRESS : VALUE_RELEASE;
    add_event(daemon, EV_KEY, event.key, value);
    add_event(daemon, EV_SYN, SYN_REPORT, 0);
  }

  daemon->deadline = output.deadline;
  set_timer(daemon->timer, output.deadline.is_some ? output.deadline.value - daemon->now : 0);
  taphold_drop_Output(&output);
}

// The time stays as it was, since the keys may have come up long before now.
static void release_all(struct daemon *daemon) {
  act_on(daemon, taphold_Resolver_release_all(&daemon->resolver, daemon->now));
}

static __int128 time_of(struct input_event event) {
  return (__int128)event.input_event_sec * SECOND + event.input_event_usec;
}

// Repeats are dropped, since the desktop makes its own for the virtual key that's down.
static void handle(struct daemon *daemon, struct input_event event) {
  if (event.type == EV_SYN && event.code == SYN_DROPPED) {
    release_all(daemon);
    return;
  }

  // Input is read before the timer, so this event may be from after the deadline.
  daemon->now = time_of(event);
  if (daemon->deadline.is_some && daemon->deadline.value <= daemon->now) {
    act_on(daemon, taphold_Resolver_advance(&daemon->resolver, daemon->now));
  }

  if (event.type != EV_KEY) {
    add_event(daemon, event.type, event.code, event.value);
  } else if (event.value != VALUE_REPEAT) {
    taphold_Motion motion =
        event.value == VALUE_RELEASE ? taphold_Motion_release : taphold_Motion_press;
    act_on(daemon, taphold_Resolver_push(&daemon->resolver, event.code, motion, daemon->now));
  }
}

// Returns what `read` did, or -1 for a damaged event. A pipe may deliver an event in pieces.
static ssize_t read_input(struct daemon *daemon) {
  char *rest = (char *)&daemon->input + daemon->bytes_read;
  ssize_t size = read(STDIN_FILENO, rest, sizeof daemon->input - daemon->bytes_read);
  if (size > 0) daemon->bytes_read += size;
  if (daemon->bytes_read == sizeof daemon->input) {
    daemon->bytes_read = 0;
    if (time_of(daemon->input) < -max_time || time_of(daemon->input) > max_time) {
      errno = ERANGE;
      return -1;
    }
    handle(daemon, daemon->input);
  }
  return size;
}

// Waits until any of these is ready, and returns the index of the first that is.
static size_t first_ready(struct daemon *daemon, struct pollfd *waits, size_t count) {
  while (poll(waits, count, -1) < 0) {
    if (errno != EINTR) {
      warn("poll");
      release_all(daemon);
      send_events(daemon);
      exit(1);
    }
    set_ticker(&daemon->ticker, false);  // Stopping it after each write would slow a backlog.
  }

  size_t first = 0;
  while (!waits[first].revents) first++;
  return first;
}

// Releases every key, and returns whether the output took all that it's owed within a second. It
// gives up sooner if the file `unless` becomes readable.
static bool wind_down(struct daemon *daemon, int unless) {
  set_timer(daemon->grace_timer, SECOND);
  release_all(daemon);

  enum { UNLESS, GRACE, ROOM };
  struct pollfd waits[] = {
      [UNLESS] = {unless, POLLIN, 0},
      [GRACE] = {daemon->grace_timer, POLLIN, 0},
      [ROOM] = {STDOUT_FILENO, POLLOUT, 0},
  };
  while (!send_events(daemon)) {
    size_t ready = first_ready(daemon, waits, COUNT(waits));
    if (ready == UNLESS) return false;
    if (ready == GRACE) return send_events(daemon);  // A socket can have room before it says so.
  }
  return true;
}

// Winds down and is suspended, unless it's told to end or to continue first.
static void suspend(struct daemon *daemon) {
  wind_down(daemon, daemon->ends_or_continues);
  if (!is_pending(ENDS_IT | CONTINUES_IT)) be_suspended();
}

// Standard error may be stalled too, and mustn't hold the daemon up.
static void complain(struct daemon *daemon, const char *problem, const char *detail) {
  set_ticker(&daemon->ticker, true);
  warnx("%s: %s", problem, detail);
}

// Runs until a signal ends it, or the input has ended and all is sent. Returns the exit code.
static int run(struct daemon *daemon) {
  bool has_input = true;
  int code = 0;
  for (;;) {
    bool is_stalled = !send_events(daemon);
    if (!is_stalled && !has_input) return code;

    // Input comes before the timer, since it may have a release from before the deadline.
    enum { SIGNAL, ROOM, INPUT, TIMER };
    struct pollfd waits[] = {
        [SIGNAL] = {daemon->ends_or_suspends, POLLIN, 0},
        [ROOM] = {is_stalled ? STDOUT_FILENO : NO_FILE, POLLOUT, 0},
        [INPUT] = {is_stalled ? NO_FILE : STDIN_FILENO, POLLIN, 0},
        [TIMER] = {is_stalled ? NO_FILE : daemon->timer, POLLIN, 0},
    };
    switch (first_ready(daemon, waits, COUNT(waits))) {
      case SIGNAL:
        if (is_pending(ENDS_IT)) {
          if (wind_down(daemon, NO_FILE)) return code;
          complain(daemon, "the output is still full", "keys may be left down");
          return 1;
        }
        suspend(daemon);
        break;
      case ROOM:
        break;
      case INPUT: {
        ssize_t size = read_input(daemon);
        if (size > 0 || (size < 0 && errno == EINTR)) break;
        if (size < 0) {
          complain(daemon, "can't read the input", strerror(errno));
          code = 1;
        }
        release_all(daemon);
        has_input = false;
        break;
      }
      case TIMER:
        daemon->now = daemon->deadline.value;
        act_on(daemon, taphold_Resolver_advance(&daemon->resolver, daemon->now));
        break;
    }
  }
}

int main(void) {
  struct daemon daemon = {
      .resolver = new_resolver(),
      .timer = new_timer(),
      .grace_timer = new_timer(),
      .ends_or_suspends = catch_signals(ENDS_IT | SUSPENDS_IT),
      .ends_or_continues = catch_signals(ENDS_IT | CONTINUES_IT),
      .ticker = new_ticker(),
  };
  block_reserved_signals();

  int code = run(&daemon);
  free(daemon.outbox.events);
  taphold_drop_Resolver(&daemon.resolver);
  return code;
}
