// Runs the daemon for a test, with pipes in place of its keyboards.
#ifndef CHILD_H
#define CHILD_H

#define _GNU_SOURCE  // So this file has to be included first.
#include <assert.h>
#include <fcntl.h>
#include <linux/input.h>
#include <poll.h>
#include <signal.h>
#include <stdbool.h>
#include <sys/socket.h>
#include <sys/wait.h>
#include <unistd.h>

#include "bindings.h"  // This has COUNT.

enum { UP, DOWN, REPEAT };

struct child { pid_t pid; int input, output; };

// How the daemon is started. Every signal has its usual action, but for one that's ignored. Its
// standard error is the test's own, unless `errors` is another file, such as its STDOUT_FILENO.
struct setup { int ignored, errors; bool is_nonblocking, is_socket; };

static inline struct child start_with(const char *program, struct setup setup) {
  int input[2], output[2];
  assert(pipe2(input, O_CLOEXEC) == 0);
  if (setup.is_socket) {
    assert(socketpair(AF_UNIX, SOCK_STREAM | SOCK_CLOEXEC, 0, output) == 0);
    assert(setsockopt(output[1], SOL_SOCKET, SO_SNDBUF, &(int){1 << 16}, sizeof(int)) == 0);
  } else {
    assert(pipe2(output, O_CLOEXEC) == 0);
  }
  if (setup.is_nonblocking) assert(fcntl(output[1], F_SETFL, O_NONBLOCK) == 0);
  pid_t pid = fork();
  assert(pid >= 0);
  if (pid == 0) {
    dup2(input[0], STDIN_FILENO);
    dup2(output[1], STDOUT_FILENO);
    if (setup.errors) dup2(setup.errors, STDERR_FILENO);
    setpgid(0, 0);  // Linux only suspends a group that some other in its session could continue.
    for (int number = 1; number <= SIGRTMAX; number++) {
      signal(number, number == setup.ignored ? SIG_IGN : SIG_DFL);
    }
    execl(program, program, NULL);
    _exit(127);
  }

  close(input[0]);
  close(output[1]);
  return (struct child){pid, input[1], output[0]};
}

static inline struct child start(const char *program) {
  return start_with(program, (struct setup){0});
}

static inline struct input_event event_at(int ms, int type, int code, int value) {
  struct input_event event = {.type = type, .code = code, .value = value};
  event.input_event_sec = 1800000000 + ms / 1000;
  event.input_event_usec = ms % 1000 * 1000;
  return event;
}

// Writes a byte at a time, so that the daemon has to put each event together.
static inline void put(struct child child, int ms, int type, int code, int value) {
  struct input_event event = event_at(ms, type, code, value);
  for (size_t i = 0; i < sizeof event; i++) assert(write(child.input, (char *)&event + i, 1) == 1);
}

static inline void send_signal(struct child child, int number) {
  assert(kill(child.pid, number) == 0);
}

static inline bool has_output(struct child child) {
  return poll(&(struct pollfd){child.output, POLLIN, 0}, 1, 0) == 1;
}

static inline bool next_key(struct child child, struct input_event *event) {
  while (read(child.output, event, sizeof *event) == sizeof *event) {
    if (event->type == EV_KEY) return true;
  }
  return false;
}

// Returns KEY_RESERVED at the end of the output.
static inline int next_press(struct child child) {
  struct input_event event;
  while (next_key(child, &event)) {
    if (event.value == DOWN) return event.code;
  }
  return KEY_RESERVED;
}

static inline void expect_key(struct child child, int code, int value) {
  struct input_event event;
  assert(next_key(child, &event) && event.code == code && event.value == value);
  assert(read(child.output, &event, sizeof event) == sizeof event);
  assert(event.type == EV_SYN && event.code == SYN_REPORT);
}

// Taps a key that has no binding, and checks that it's the next to come out.
static inline void tap(struct child child, int ms, int code) {
  put(child, ms, EV_KEY, code, DOWN);
  put(child, ms + 40, EV_KEY, code, UP);
  expect_key(child, code, DOWN);
  expect_key(child, code, UP);
}

// Checks the next event of any type but EV_SYN.
static inline void expect_event(struct child child, int type, int code, int value) {
  struct input_event event;
  do {
    assert(read(child.output, &event, sizeof event) == sizeof event);
  } while (event.type == EV_SYN);
  assert(event.type == type && event.code == code && event.value == value);
}

static inline void expect_suspended(struct child child, int number) {
  int status;
  assert(waitpid(child.pid, &status, WUNTRACED) == child.pid);
  assert(WIFSTOPPED(status) && WSTOPSIG(status) == number);
}

static inline int exit_code_of(struct child child) {
  int status;
  assert(waitpid(child.pid, &status, 0) == child.pid && WIFEXITED(status));
  return WEXITSTATUS(status);
}

static inline void expect_exit(struct child child, int code) {
  struct input_event event;
  assert(!next_key(child, &event));
  assert(exit_code_of(child) == code);
}

#endif
