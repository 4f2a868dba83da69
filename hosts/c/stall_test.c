// Tests the daemon that's named on the command line while nobody reads its output.
#include "child.h"

#include <stdio.h>
#include <sys/ioctl.h>

enum { TAPS = 2000 };

static void sleep_ms(int ms) { usleep(ms * 1000); }

static int unread_bytes(int file) {
  int count;
  assert(ioctl(file, FIONREAD, &count) == 0);
  return count;
}

// The letter that Linux gives for it, which is R while it's running.
static char state_of(struct child child) {
  char path[32], state;
  snprintf(path, sizeof path, "/proc/%d/stat", child.pid);
  FILE *file = fopen(path, "r");
  assert(file && fscanf(file, "%*d %*s %c", &state) == 1);
  fclose(file);
  return state;
}

// Waits until the daemon has sent what it can of all that it has been given.
static void await_stall(struct child child) {
  while (unread_bytes(child.output) == 0 || state_of(child) == 'R') sleep_ms(5);
}

// Taps A under Shift more often than the output has room for, and ends the input.
static void flood(struct child child) {
  assert(fcntl(child.input, F_SETPIPE_SZ, 1 << 17) > 0);
  put(child, 0, EV_KEY, KEY_LEFTSHIFT, DOWN);
  for (int i = 0; i < 2 * TAPS; i++) put(child, 10 + i * 10, EV_KEY, KEY_A, i % 2 ? UP : DOWN);
  put(child, 50000, EV_KEY, KEY_LEFTSHIFT, UP);
  await_stall(child);
  assert(unread_bytes(child.input) > 0);
  close(child.input);
}

// Reads the output to its end, checks that every press has its release, and counts the presses.
static int count_presses(struct child child) {
  bool is_down[1 << 16] = {false};
  int presses = 0, releases = 0;
  for (struct input_event event; next_key(child, &event);) {
    assert(event.value == (is_down[event.code] ? UP : DOWN));
    is_down[event.code] = event.value == DOWN;
    if (event.value == DOWN) presses++; else releases++;
  }
  assert(presses == releases);
  return presses;
}

static void test_a_flood_waits_for_a_nonblocking_output(const char *program) {
  struct child child = start_with(program, (struct setup){.is_nonblocking = true});
  flood(child);
  sleep_ms(3000);
  assert(count_presses(child) == 1 + TAPS);
  expect_exit(child, 0);
}

int main(int argc, char **argv) {
  assert(argc == 2);
  alarm(60);  // A missing event would otherwise hang the test.
  signal(SIGPIPE, SIG_IGN);
  test_a_flood_waits_for_a_nonblocking_output(argv[1]);
}
