// Tests the daemon that's named on the command line while nobody reads its output.
#include "child.h"

#include <err.h>
#include <stdio.h>
#include <string.h>
#include <sys/mman.h>
#include <time.h>

// Each of these is more than an output has room for.
enum { TAPS = 2000, KEYS = 1500, TURNS = 4000 };

static void sleep_ms(int ms) { usleep(ms * 1000); }

static long now_ms(void) {
  struct timespec now;
  assert(clock_gettime(CLOCK_MONOTONIC, &now) == 0);
  return now.tv_sec * 1000 + now.tv_nsec / 1000000;
}

// Returns a time from just before the signal.
static long send_timed_signal(struct child child, int number) {
  long sent = now_ms();
  send_signal(child, number);
  return sent;
}

static void expect_a_second_since(long sent) {
  long taken = now_ms() - sent;
  assert(taken >= 1000 && taken < 2000);
}

// Linux's letter for it, which is S while it's waiting, T while suspended and Z once it has exited.
static char state_of(struct child child) {
  char path[32], state;
  snprintf(path, sizeof path, "/proc/%d/stat", child.pid);
  FILE *file = fopen(path, "r");
  assert(file && fscanf(file, "%*d %*s %c", &state) == 1);
  fclose(file);
  return state;
}

// What has been read from the daemon's output.
struct tally { int presses, releases, turns; bool is_down[KEY_CNT + KEYS]; };

// Reads one event, and checks that each key's presses and releases alternate.
static bool take_event(struct child child, struct tally *tally) {
  struct input_event event;
  ssize_t size = read(child.output, &event, sizeof event);
  if (size == 0) return false;

  assert(size == sizeof event);
  if (event.type == EV_REL) tally->turns++;
  if (event.type == EV_KEY) {
    assert(event.value == (tally->is_down[event.code] ? UP : DOWN));
    tally->is_down[event.code] = event.value == DOWN;
    if (event.value == DOWN) tally->presses++; else tally->releases++;
  }
  return true;
}

// Reads the output to its end, by when every press has to have its release.
static void take_the_rest(struct child child, struct tally *tally) {
  while (take_event(child, tally)) continue;
  assert(tally->presses == tally->releases);
}

// A way to fill the output, and what has to come out in all if nothing is lost.
struct stall { const char *name; void (*cause)(struct child, struct tally *); int presses, turns; };

static void flood(struct child child, struct tally *tally) {
  assert(fcntl(child.input, F_SETPIPE_SZ, 1 << 17) > 0);
  put(child, 0, EV_KEY, KEY_LEFTSHIFT, DOWN);
  assert(take_event(child, tally));
  for (int i = 0; i < 2 * TAPS; i++) put(child, 10 + i * 10, EV_KEY, KEY_A, i % 2 ? UP : DOWN);
  put(child, 50000, EV_KEY, KEY_LEFTSHIFT, UP);
}

static void spin_the_wheel(struct child child, struct tally *tally) {
  assert(fcntl(child.input, F_SETPIPE_SZ, 1 << 17) > 0);
  put(child, 0, EV_KEY, KEY_LEFTSHIFT, DOWN);
  assert(take_event(child, tally));
  for (int i = 0; i < TURNS; i++) put(child, 10 + i, EV_REL, REL_WHEEL, 1);
}

// This one only fills the output with the releases at the end of the input.
static void hold_many_keys(struct child child, struct tally *tally) {
  for (int i = 0; i < KEYS; i++) {
    put(child, 0, EV_KEY, KEY_CNT + i, DOWN);
    while (tally->presses <= i) assert(take_event(child, tally));
  }
}

static const struct stall stalls[] = {
    {"a flood of taps", flood, 1 + TAPS, 0},
    {"a spinning wheel", spin_the_wheel, 1, TURNS},
    {"the releases of many keys", hold_many_keys, KEYS, 0},
};

static const struct { const char *name; struct setup setup; } outputs[] = {
    {"blocking pipe", {.is_nonblocking = false}},
    {"non-blocking pipe", {.is_nonblocking = true}},
    {"blocking socket", {.is_socket = true}},
    {"non-blocking socket", {.is_nonblocking = true, .is_socket = true}},
};

static void await_rest(struct child child) {
  for (char state; (state = state_of(child)) != 'S'; sleep_ms(5)) assert(state != 'Z');
}

// Returns a daemon whose input has ended, and whose output is full.
static struct child start_stalled(
    const char *program, struct setup setup, struct stall stall, struct tally *tally) {
  struct child child = start_with(program, setup);
  stall.cause(child, tally);
  close(child.input);
  await_rest(child);
  return child;
}

static void expect_nothing_lost(struct child child, struct stall stall, struct tally *tally) {
  take_the_rest(child, tally);
  assert(tally->presses == stall.presses && tally->turns == stall.turns);
  expect_exit(child, 0);
}

static void test_it_waits_for_room(const char *program, struct setup setup, struct stall stall) {
  struct tally tally = {0};
  struct child child = start_stalled(program, setup, stall, &tally);
  sleep_ms(3000);
  expect_nothing_lost(child, stall, &tally);
}

static void test_a_closed_output_ends_it(
    const char *program, struct setup setup, struct stall stall) {
  struct child child = start_stalled(program, setup, stall, &(struct tally){0});
  close(child.output);
  assert(exit_code_of(child) == 1);
}

static void test_a_signal_ends_it(const char *program, struct setup setup, struct stall stall) {
  setup.errors = memfd_create("errors", 0);
  struct child child = start_stalled(program, setup, stall, &(struct tally){0});
  long sent = send_timed_signal(child, SIGTERM);
  assert(exit_code_of(child) == 1);
  expect_a_second_since(sent);

  char message[200] = "";
  assert(pread(setup.errors, message, sizeof message - 1, 0) > 0);
  assert(strstr(message, "keys may be left down"));
}

static void test_it_delivers_before_it_ends(
    const char *program, struct setup setup, struct stall stall) {
  struct tally tally = {0};
  struct child child = start_stalled(program, setup, stall, &tally);
  send_signal(child, SIGTERM);
  sleep_ms(300);
  take_the_rest(child, &tally);
  expect_exit(child, 0);
}

static void test_a_signal_suspends_it(const char *program, struct setup setup, struct stall stall) {
  struct tally tally = {0};
  struct child child = start_stalled(program, setup, stall, &tally);
  long sent = send_timed_signal(child, SIGTSTP);
  expect_suspended(child, SIGTSTP);
  expect_a_second_since(sent);

  send_signal(child, SIGCONT);
  sleep_ms(1300);  // It has no time limit now.
  expect_nothing_lost(child, stall, &tally);
}

static void test_it_delivers_before_it_is_suspended(
    const char *program, struct setup setup, struct stall stall) {
  struct tally tally = {0};
  struct child child = start_stalled(program, setup, stall, &tally);
  send_signal(child, SIGTTOU);
  sleep_ms(300);
  while (state_of(child) != 'T' || has_output(child)) {
    if (has_output(child)) assert(take_event(child, &tally)); else sleep_ms(1);
  }
  assert(tally.presses == tally.releases);

  send_signal(child, SIGCONT);
  expect_nothing_lost(child, stall, &tally);
}

// With the input still open, it may be the signal's own releases that fill the output. Its message
// can't be written either, and more signals keep coming.
static void test_nothing_puts_off_its_end(
    const char *program, struct setup setup, struct stall stall) {
  setup.errors = STDOUT_FILENO;
  struct child child = start_with(program, setup);
  stall.cause(child, &(struct tally){0});
  await_rest(child);

  const int more[] = {SIGTSTP, SIGTERM, SIGURG, SIGALRM, SIGCONT, SIGTTIN, SIGINT};
  long sent = send_timed_signal(child, SIGHUP);
  for (size_t i = 0; state_of(child) != 'Z'; i++) {
    send_signal(child, more[i % COUNT(more)]);
    sleep_ms(50);
  }
  expect_a_second_since(sent);
  assert(exit_code_of(child) == 1);
}

static void test_an_end_outranks_a_suspension(
    const char *program, struct setup setup, struct stall stall) {
  struct child child = start_stalled(program, setup, stall, &(struct tally){0});
  send_signal(child, SIGTSTP);
  sleep_ms(200);
  long sent = send_timed_signal(child, SIGINT);
  assert(exit_code_of(child) == 1);
  expect_a_second_since(sent);
}

static void test_it_can_be_ended_after_a_suspension(
    const char *program, struct setup setup, struct stall stall) {
  struct tally tally = {0};
  struct child child = start_stalled(program, setup, stall, &tally);
  send_signal(child, SIGTTIN);
  expect_suspended(child, SIGTTIN);
  send_signal(child, SIGTERM);
  send_signal(child, SIGCONT);
  sleep_ms(300);
  take_the_rest(child, &tally);
  expect_exit(child, 0);
}

static void test_a_canceled_or_ignored_signal_loses_nothing(
    const char *program, struct setup setup, struct stall stall) {
  setup.ignored = SIGHUP;
  struct tally tally = {0};
  struct child child = start_stalled(program, setup, stall, &tally);
  send_signal(child, SIGHUP);
  send_signal(child, SIGTSTP);
  sleep_ms(200);
  send_signal(child, SIGCONT);
  sleep_ms(1300);
  expect_nothing_lost(child, stall, &tally);
}

static void test_a_later_suspension_has_its_own_second(
    const char *program, struct setup setup, struct stall stall) {
  struct tally tally = {0};
  struct child child = start_stalled(program, setup, stall, &tally);
  send_signal(child, SIGTSTP);
  sleep_ms(100);
  send_signal(child, SIGCONT);
  sleep_ms(500);
  long sent = send_timed_signal(child, SIGTSTP);
  expect_suspended(child, SIGTSTP);
  expect_a_second_since(sent);

  send_signal(child, SIGCONT);
  expect_nothing_lost(child, stall, &tally);
}

struct test { const char *name; void (*run)(const char *, struct setup, struct stall); };

#define TEST(function) {#function, function}

static const struct test tests[] = {
    TEST(test_it_waits_for_room),
    TEST(test_a_closed_output_ends_it),
    TEST(test_a_signal_ends_it),
    TEST(test_it_delivers_before_it_ends),
    TEST(test_a_signal_suspends_it),
    TEST(test_it_delivers_before_it_is_suspended),
    TEST(test_nothing_puts_off_its_end),
    TEST(test_an_end_outranks_a_suspension),
    TEST(test_it_can_be_ended_after_a_suspension),
    TEST(test_a_canceled_or_ignored_signal_loses_nothing),
    TEST(test_a_later_suspension_has_its_own_second),
};

// Runs a test in a process of its own.
static pid_t start_test(
    const char *program, struct test test, struct setup setup, struct stall stall) {
  pid_t pid = fork();
  assert(pid >= 0);
  if (pid > 0) return pid;

  alarm(15);  // A missing event would otherwise hang the test.
  test.run(program, setup, stall);
  _exit(0);
}

// Tries a test with each stall of each kind of output. They mostly wait, so they run side by side.
static bool passes_everywhere(const char *program, struct test test) {
  pid_t runs[COUNT(outputs)][COUNT(stalls)];
  for (size_t output = 0; output < COUNT(outputs); output++) {
    for (size_t stall = 0; stall < COUNT(stalls); stall++) {
      runs[output][stall] = start_test(program, test, outputs[output].setup, stalls[stall]);
    }
  }

  bool ok = true;
  for (size_t output = 0; output < COUNT(outputs); output++) {
    for (size_t stall = 0; stall < COUNT(stalls); stall++) {
      int status;
      assert(waitpid(runs[output][stall], &status, 0) > 0);
      if (status == 0) continue;

      warnx("%s failed with a %s, filled by %s", test.name, outputs[output].name,
            stalls[stall].name);
      ok = false;
    }
  }
  return ok;
}

int main(int argc, char **argv) {
  assert(argc == 2);
  signal(SIGPIPE, SIG_IGN);  // Writing to a daemon that has gone then fails an assertion.
  bool ok = true;
  for (size_t i = 0; i < COUNT(tests); i++) ok &= passes_everywhere(argv[1], tests[i]);
  return ok ? 0 : 1;
}
