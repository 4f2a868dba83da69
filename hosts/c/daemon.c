// A small daemon. It reads Linux input events from standard input, and writes the rewritten ones to
// standard output, so it goes between a program that grabs a keyboard and one that feeds uinput.
#include <err.h>
#include <errno.h>
#include <linux/input.h>
#include <poll.h>
#include <signal.h>
#include <sys/signalfd.h>
#include <sys/timerfd.h>
#include <unistd.h>

#include "bindings.h"

enum { SECOND = 1000000 };
enum { VALUE_RELEASE, VALUE_PRESS, VALUE_REPEAT };

// The library aborts on a time that's further from 0 than this.
static const taphold_Moment max_time = (int64_t)1 << 59;

// Signals that are blocked, and a file that's readable while one is pending. It's never read, so
// the signal stays pending.
struct signals { sigset_t set; int file; };

struct daemon {
  taphold_Resolver resolver;
  taphold_Moment now;  // This and the deadline are on the clock that stamps the input.
  taphold_MomentOrNone deadline;
  int timer;
  struct signals ends, suspends;
  struct input_event input;
  size_t bytes_read;
};

static taphold_Resolver new_resolver(void) {
  taphold_Binding keymap[] = {
      HELD(0, SEND(KEY_LEFTCTRL), KEY_F),
      HELD(0, SEND(KEY_RIGHTCTRL), KEY_J),
      MARKED_HELD(0, SEND(KEY_LEFTSHIFT), KEY_D),
      MARKED_HELD(0, SEND(KEY_RIGHTSHIFT), KEY_K),
      HELD(0, SEND(KEY_LEFTALT), KEY_S, KEY_D),
      MARKED_PRESSED(0, SEND(KEY_ESC), KEY_J, KEY_K),

      HELD(0, LAYER(1), KEY_SPACE),
      PRESSED(1, SEND(KEY_LEFT), KEY_H),
      PRESSED(1, SEND(KEY_DOWN), KEY_J),
      PRESSED(1, SEND(KEY_UP), KEY_K),
      PRESSED(1, SEND(KEY_RIGHT), KEY_L),
      PRESSED(1, COMBINATION(KEY_LEFTSHIFT, KEY_9), KEY_U),
      PRESSED(1, COMBINATION(KEY_LEFTSHIFT, KEY_0), KEY_I),
      PRESSED(1, COMBINATION(KEY_LEFTCTRL, KEY_Z), KEY_Z),
  };
  taphold_Timing timing = {
      .tap_time = MS(200), .chord_time = MS(40), .typing_time = MS(150), .repeat_time = MS(120)};

  taphold_ResolverOrBadKeymap made =
      taphold_Resolver_new((taphold_BindingSlice){keymap, COUNT(keymap)}, &timing);
  if (made.kind != taphold_ResolverOrBadKeymap_ok) {
    taphold_Text message = taphold_describe(&made.failed);
    errx(2, "%.*s", (int)message.size, message.data);
  }
  return made.ok;
}

static void write_event(taphold_Moment time, uint16_t type, uint16_t code, int32_t value) {
  struct input_event event = {.type = type, .code = code, .value = value};
  event.input_event_sec = time / SECOND;
  event.input_event_usec = time % SECOND;
  for (size_t sent = 0; sent < sizeof event;) {
    ssize_t size = write(STDOUT_FILENO, (char *)&event + sent, sizeof event - sent);
    if (size >= 0) {
      sent += size;
    } else if (errno != EAGAIN || poll(&(struct pollfd){STDOUT_FILENO, POLLOUT, 0}, 1, -1) < 0) {
      err(1, "write");
    }
  }
}

// Sends the events, and sets or stops the timer. That's relative, so any clock may stamp the input.
static void act_on(struct daemon *daemon, taphold_Output output) {
  for (size_t i = 0; i < output.events.size; i++) {
    taphold_KeyEvent event = output.events.data[i];
    int value = event.motion == taphold_Motion_press ? VALUE_PRESS : VALUE_RELEASE;
    write_event(daemon->now, EV_KEY, event.key, value);
    write_event(daemon->now, EV_SYN, SYN_REPORT, 0);
  }

  daemon->deadline = output.deadline;
  struct itimerspec setting = {0};
  if (output.deadline.is_some) {
    int64_t wait = output.deadline.value - daemon->now;
    setting.it_value = (struct timespec){wait / SECOND, wait % SECOND * 1000};
  }
  if (timerfd_settime(daemon->timer, 0, &setting, NULL) < 0) err(1, "timerfd_settime");
  taphold_drop_Output(&output);
}

// The time stays as it was, since the keys may have come up long before now.
static void release_all(struct daemon *daemon) {
  act_on(daemon, taphold_Resolver_release_all(&daemon->resolver, daemon->now));
}

static __int128 time_of(struct input_event event) {
  return (__int128)event.input_event_sec * SECOND + event.input_event_usec;
}

// Repeats are dropped, since the desktop makes its own for the virtual key that's down.
static void handle(struct daemon *daemon, struct input_event event) {
  if (event.type == EV_SYN && event.code == SYN_DROPPED) {
    release_all(daemon);
    return;
  }

  // Input is read before the timer, so this event may be from after the deadline.
  daemon->now = time_of(event);
  if (daemon->deadline.is_some && daemon->deadline.value <= daemon->now) {
    act_on(daemon, taphold_Resolver_advance(&daemon->resolver, daemon->now));
  }

  if (event.type != EV_KEY) {
    write_event(daemon->now, event.type, event.code, event.value);
  } else if (event.value != VALUE_REPEAT) {
    taphold_Motion motion =
        event.value == VALUE_RELEASE ? taphold_Motion_release : taphold_Motion_press;
    act_on(daemon, taphold_Resolver_push(&daemon->resolver, event.code, motion, daemon->now));
  }
}

// Returns what `read` did, or -1 for a damaged event. A pipe may deliver an event in pieces.
static ssize_t read_input(struct daemon *daemon) {
  char *rest = (char *)&daemon->input + daemon->bytes_read;
  ssize_t size = read(STDIN_FILENO, rest, sizeof daemon->input - daemon->bytes_read);
  if (size > 0) daemon->bytes_read += size;
  if (daemon->bytes_read == sizeof daemon->input) {
    daemon->bytes_read = 0;
    if (time_of(daemon->input) < -max_time || time_of(daemon->input) > max_time) {
      errno = ERANGE;
      return -1;
    }
    handle(daemon, daemon->input);
  }
  return size;
}

// Lets a pending signal suspend the daemon, unless SIGCONT has come since and canceled it.
static void suspend(const struct signals *suspends) {
  sigprocmask(SIG_UNBLOCK, &suspends->set, NULL);
  sigprocmask(SIG_BLOCK, &suspends->set, NULL);
}

// Runs until a signal or the end of the input. Returns false, with errno set, if it can't go on.
static bool run(struct daemon *daemon) {
  enum { ENDS, SUSPENDS, INPUT, TIMER };
  struct pollfd waits[] = {
      [ENDS] = {daemon->ends.file, POLLIN, 0},
      [SUSPENDS] = {daemon->suspends.file, POLLIN, 0},
      [INPUT] = {STDIN_FILENO, POLLIN, 0},
      [TIMER] = {daemon->timer, POLLIN, 0},
  };
  for (;;) {
    if (poll(waits, COUNT(waits), -1) < 0) return false;
    if (waits[ENDS].revents) return true;

    if (waits[SUSPENDS].revents) {
      release_all(daemon);
      suspend(&daemon->suspends);
    } else if (waits[INPUT].revents) {
      // Input comes before the timer, since it may have a release from before the deadline.
      ssize_t size = read_input(daemon);
      if (size <= 0) return size == 0;
    } else {
      daemon->now = daemon->deadline.value;
      act_on(daemon, taphold_Resolver_advance(&daemon->resolver, daemon->now));
    }
  }
}

static bool is_ignored(int number) {
  struct sigaction action;
  return sigaction(number, NULL, &action) == 0 && action.sa_handler == SIG_IGN;
}

enum effect { ENDS_IT, SUSPENDS_IT, LEFT_ALONE };

static enum effect effect_of(int number) {
  if (is_ignored(number)) return LEFT_ALONE;  // It would be delivered if it were blocked.

  switch (number) {
    case SIGCHLD: case SIGCONT: case SIGURG: case SIGWINCH:
      return LEFT_ALONE;  // These are harmless.
    case SIGABRT: case SIGBUS: case SIGFPE: case SIGILL: case SIGSEGV: case SIGSYS: case SIGTRAP:
      return LEFT_ALONE;  // These mean a crash.
    case SIGSTOP: case SIGTSTP: case SIGTTIN: case SIGTTOU:
      return SUSPENDS_IT;
    default:
      return ENDS_IT;
  }
}

static struct signals catch_signals(enum effect effect) {
  struct signals signals;
  sigemptyset(&signals.set);
  for (int number = 1; number <= SIGRTMAX; number++) {
    if (effect_of(number) == effect) sigaddset(&signals.set, number);
  }
  sigprocmask(SIG_BLOCK, &signals.set, NULL);

  signals.file = signalfd(-1, &signals.set, 0);
  if (signals.file < 0) err(1, "signalfd");
  return signals;
}

int main(void) {
  struct daemon daemon = {
      .resolver = new_resolver(),
      .timer = timerfd_create(CLOCK_MONOTONIC, 0),
      .ends = catch_signals(ENDS_IT),
      .suspends = catch_signals(SUSPENDS_IT),
  };
  if (daemon.timer < 0) err(1, "timerfd_create");

  bool ok = run(&daemon);
  if (!ok) warn("can't read the input");

  release_all(&daemon);
  taphold_drop_Resolver(&daemon.resolver);
  return ok ? 0 : 1;
}
