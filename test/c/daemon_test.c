// Tests the daemon that's named on the command line.
#include "child.h"

#include <limits.h>
#include <sys/mman.h>

// Pauses the daemon, so that a slow machine can't make its timer fire between the events.
static void begin_backlog(struct child child) {
  send_signal(child, SIGSTOP);
  expect_suspended(child, SIGSTOP);
}

static void end_backlog(struct child child) {
  close(child.input);
  send_signal(child, SIGCONT);
}

static void test_a_backlog_is_judged_by_its_own_times(struct child child) {
  begin_backlog(child);
  put(child, 0, EV_KEY, KEY_F, DOWN);
  put(child, 60, EV_KEY, KEY_O, DOWN);
  put(child, 90, EV_KEY, KEY_F, UP);
  put(child, 150, EV_KEY, KEY_O, UP);
  put(child, 900, EV_KEY, KEY_F, DOWN);
  put(child, 1100, EV_KEY, KEY_F, UP);
  end_backlog(child);

  expect_key(child, KEY_F, DOWN);
  expect_key(child, KEY_F, UP);
  expect_key(child, KEY_O, DOWN);
  expect_key(child, KEY_O, UP);
  expect_key(child, KEY_LEFTCTRL, DOWN);
  expect_key(child, KEY_LEFTCTRL, UP);
  expect_exit(child, 0);
}

static void test_a_wheel_in_a_backlog_gets_its_modifier(struct child child) {
  begin_backlog(child);
  put(child, 0, EV_KEY, KEY_F, DOWN);
  put(child, 300, EV_REL, REL_WHEEL, 1);
  put(child, 400, EV_KEY, KEY_F, UP);
  end_backlog(child);

  expect_event(child, EV_KEY, KEY_LEFTCTRL, DOWN);
  expect_event(child, EV_REL, REL_WHEEL, 1);
  expect_event(child, EV_KEY, KEY_LEFTCTRL, UP);
  expect_exit(child, 0);
}

static void test_the_mouse_overtakes_a_key_that_is_held_back(struct child child) {
  begin_backlog(child);
  put(child, 0, EV_KEY, KEY_F, DOWN);
  put(child, 50, EV_KEY, BTN_LEFT, DOWN);
  put(child, 100, EV_REL, REL_X, 5);
  put(child, 150, EV_KEY, BTN_LEFT, UP);
  put(child, 400, EV_KEY, KEY_F, UP);
  end_backlog(child);

  expect_event(child, EV_REL, REL_X, 5);
  expect_key(child, KEY_LEFTCTRL, DOWN);
  expect_key(child, BTN_LEFT, DOWN);
  expect_key(child, BTN_LEFT, UP);
  expect_key(child, KEY_LEFTCTRL, UP);
  expect_exit(child, 0);
}

static void test_other_events_follow_just_the_decisions_that_were_due(const char *program) {
  for (int type = EV_REL; type <= EV_SW; type++) {
    for (int ms = 199; ms <= 201; ms++) {
      struct child child = start(program);
      begin_backlog(child);
      put(child, 0, EV_KEY, KEY_F, DOWN);
      put(child, ms, type, 1, 7);
      put(child, 400, EV_KEY, KEY_F, UP);
      end_backlog(child);

      if (ms < 200) expect_event(child, type, 1, 7);
      expect_event(child, EV_KEY, KEY_LEFTCTRL, DOWN);
      if (ms >= 200) expect_event(child, type, 1, 7);
      expect_event(child, EV_KEY, KEY_LEFTCTRL, UP);
      expect_exit(child, 0);
    }
  }
}

// Only the daemon's own timer can decide this.
static void hold_control(struct child child, int ms) {
  put(child, ms, EV_KEY, KEY_F, DOWN);
  put(child, ms, EV_SYN, SYN_REPORT, 0);
  expect_key(child, KEY_LEFTCTRL, DOWN);
}

static void test_a_signal_releases_keys(struct child child, int stop) {
  hold_control(child, 0);
  send_signal(child, stop);
  expect_key(child, KEY_LEFTCTRL, UP);
  expect_exit(child, 0);
}

static struct child start_with_shift_down(const char *program) {
  struct child child = start(program);
  put(child, 0, EV_KEY, KEY_LEFTSHIFT, DOWN);
  expect_key(child, KEY_LEFTSHIFT, DOWN);
  return child;
}

static bool is_the_c_librarys_own(int number) { return number > SIGSYS && number < SIGRTMIN; }

static bool is_harmless(int number) {
  return number == SIGCHLD || number == SIGCONT || number == SIGURG || number == SIGWINCH;
}

static bool means_a_crash(int number) {
  return number == SIGABRT || number == SIGBUS || number == SIGFPE || number == SIGILL ||
         number == SIGSEGV || number == SIGSYS || number == SIGTRAP;
}

// Each time, no key may be down while it's suspended, and then Shift can be pressed anew.
static void expect_it_to_be_suspended_by(struct child child, int number) {
  for (int round = 1; round <= 3; round++) {
    send_signal(child, number);
    expect_suspended(child, number);
    assert(has_output(child));
    expect_key(child, KEY_LEFTSHIFT, UP);
    send_signal(child, SIGCONT);
    put(child, round * 1000, EV_KEY, KEY_LEFTSHIFT, DOWN);
    expect_key(child, KEY_LEFTSHIFT, DOWN);
  }
}

static void expect_it_to_carry_on_after(struct child child, int number) {
  send_signal(child, number);
  send_signal(child, SIGCONT);  // This undoes a SIGSTOP.
  tap(child, 10, KEY_A);
}

static void test_no_signal_leaves_a_key_down(const char *program) {
  for (int number = 1; number <= SIGRTMAX; number++) {
    if (number == SIGKILL || means_a_crash(number)) continue;

    struct child child = start_with_shift_down(program);
    if (number == SIGTSTP || number == SIGTTIN || number == SIGTTOU) {
      expect_it_to_be_suspended_by(child, number);
      close(child.input);
    } else if (is_harmless(number) || number == SIGSTOP || is_the_c_librarys_own(number)) {
      expect_it_to_carry_on_after(child, number);
      close(child.input);
    } else {
      send_signal(child, number);  // It has to end with its input still open.
    }
    expect_key(child, KEY_LEFTSHIFT, UP);
    expect_exit(child, 0);
  }
}

static void test_undo_is_released_before_a_suspension(struct child child) {
  put(child, 0, EV_KEY, KEY_SPACE, DOWN);
  put(child, 250, EV_KEY, KEY_Z, DOWN);
  expect_key(child, KEY_LEFTCTRL, DOWN);
  expect_key(child, KEY_Z, DOWN);

  send_signal(child, SIGTSTP);
  expect_suspended(child, SIGTSTP);
  assert(has_output(child));
  expect_key(child, KEY_Z, UP);
  expect_key(child, KEY_LEFTCTRL, UP);

  send_signal(child, SIGCONT);
  put(child, 5000, EV_KEY, KEY_Z, UP);
  put(child, 5100, EV_KEY, KEY_SPACE, UP);
  tap(child, 6000, KEY_B);
  close(child.input);
  expect_exit(child, 0);
}

// A daemon that missed this SIGCONT would stay suspended, and leave the keyboard dead.
static void test_it_can_be_continued_at_any_moment(struct child child) {
  for (int round = 0; round < 500; round++) {
    send_signal(child, SIGTSTP);
    for (volatile int spin = 0; spin < round * 100; spin++) continue;
    send_signal(child, SIGCONT);
    tap(child, round * 1000, KEY_A);
  }
  close(child.input);
  expect_exit(child, 0);
}

// Taps A and then B under Shift, with the signal between them.
static void test_an_ignored_signal_does_nothing(const char *program, int number) {
  struct child child = start_with(program, (struct setup){.ignored = number});
  put(child, 0, EV_KEY, KEY_LEFTSHIFT, DOWN);
  expect_key(child, KEY_LEFTSHIFT, DOWN);
  tap(child, 10, KEY_A);
  send_signal(child, number);
  tap(child, 1000, KEY_B);
  put(child, 1100, EV_KEY, KEY_LEFTSHIFT, UP);
  expect_key(child, KEY_LEFTSHIFT, UP);

  // It's still running, and the other signals still work.
  tap(child, 2000, KEY_C);
  send_signal(child, number == SIGHUP ? SIGTERM : SIGHUP);
  expect_exit(child, 0);
}

static void test_no_ignored_signal_does_anything(const char *program) {
  for (int number = 1; number <= SIGRTMAX; number++) {
    if (number == SIGKILL || number == SIGSTOP || is_the_c_librarys_own(number)) continue;

    // The sanitizer puts handlers of its own on these.
    if (number == SIGBUS || number == SIGFPE || number == SIGSEGV) continue;
    test_an_ignored_signal_does_nothing(program, number);
  }
}

static void test_an_impossible_time_releases_keys(const char *program, long seconds, long micros) {
  struct child child = start_with_shift_down(program);
  struct input_event event = {.type = EV_KEY, .code = KEY_A, .value = DOWN};
  event.input_event_sec = seconds;
  event.input_event_usec = micros;
  assert(write(child.input, &event, sizeof event) == sizeof event);
  expect_key(child, KEY_LEFTSHIFT, UP);
  expect_exit(child, 1);
}

static void test_lost_input_releases_keys(struct child child) {
  hold_control(child, 0);
  put(child, 300, EV_SYN, SYN_DROPPED, 0);
  put(child, 400, EV_KEY, KEY_A, REPEAT);
  expect_key(child, KEY_LEFTCTRL, UP);

  hold_control(child, 1000);
  close(child.input);
  expect_key(child, KEY_LEFTCTRL, UP);
  expect_exit(child, 0);
}

static void test_a_modifier_stays_off_after_a_loss(struct child child) {
  begin_backlog(child);
  put(child, 0, EV_KEY, KEY_LEFTCTRL, DOWN);
  put(child, 300, EV_SYN, SYN_DROPPED, 0);
  put(child, 350, EV_KEY, KEY_LEFTCTRL, REPEAT);
  put(child, 400, EV_KEY, KEY_C, DOWN);
  put(child, 450, EV_KEY, KEY_C, UP);
  put(child, 500, EV_KEY, KEY_LEFTCTRL, UP);
  end_backlog(child);

  expect_key(child, KEY_LEFTCTRL, DOWN);
  expect_key(child, KEY_LEFTCTRL, UP);
  expect_key(child, KEY_C, DOWN);
  expect_key(child, KEY_C, UP);
  expect_exit(child, 0);
}

static void test_half_an_event_at_the_end_is_dropped_quietly(const char *program) {
  int errors = memfd_create("errors", 0);
  struct child child = start_with(program, (struct setup){.errors = errors});
  begin_backlog(child);
  put(child, 0, EV_KEY, KEY_LEFTSHIFT, DOWN);
  struct input_event event = event_at(10, EV_KEY, KEY_A, DOWN);
  assert(write(child.input, &event, sizeof event / 2) == sizeof event / 2);
  end_backlog(child);

  expect_key(child, KEY_LEFTSHIFT, DOWN);
  expect_key(child, KEY_LEFTSHIFT, UP);
  expect_exit(child, 0);
  assert(lseek(errors, 0, SEEK_END) == 0);
}

static void test_a_roll_whose_releases_are_lost_is_typed(struct child child) {
  begin_backlog(child);
  put(child, 0, EV_KEY, KEY_F, DOWN);
  put(child, 60, EV_KEY, KEY_W, DOWN);
  put(child, 3000, EV_SYN, SYN_DROPPED, 0);
  end_backlog(child);

  expect_key(child, KEY_F, DOWN);
  expect_key(child, KEY_F, UP);
  expect_key(child, KEY_W, DOWN);
  expect_key(child, KEY_W, UP);
  expect_exit(child, 0);
}

// Fast typing through the daemon's holds, chords and layer, with an event every 25 ms.
static const struct { int code, value; } typing[] = {
    {KEY_F, DOWN}, {KEY_C, DOWN},   {KEY_C, UP},   {KEY_S, DOWN},     {KEY_F, UP}, {KEY_D, DOWN},
    {KEY_S, UP},   {KEY_J, DOWN},   {KEY_D, UP},   {KEY_SPACE, DOWN}, {KEY_J, UP}, {KEY_K, DOWN},
    {KEY_H, DOWN}, {KEY_SPACE, UP}, {KEY_K, UP},   {KEY_H, UP},
};

static void test_typing_is_kept_wherever_input_is_lost(const char *program) {
  for (size_t kept = 0; kept <= COUNT(typing); kept++) {
    struct child child = start(program);
    begin_backlog(child);
    for (size_t i = 0; i < kept; i++) put(child, i * 25, EV_KEY, typing[i].code, typing[i].value);
    put(child, 3000, EV_SYN, SYN_DROPPED, 0);
    end_backlog(child);

    for (size_t i = 0; i < kept; i++) {
      if (typing[i].value == DOWN) assert(next_press(child) == typing[i].code);
    }
    assert(next_press(child) == KEY_RESERVED);
    expect_exit(child, 0);
  }
}

// Whether the signal ends it or suspends it, a key that's held back is typed without its Control.
static void test_a_loss_by_a_signal_makes_no_shortcut(const char *program, int number) {
  struct child child = start(program);
  begin_backlog(child);
  put(child, 0, EV_KEY, KEY_LEFTCTRL, DOWN);

  // The clock then steps back a day, so that a slow machine can't make the timer fire.
  put(child, 86400000, EV_KEY, KEY_D, DOWN);
  put(child, 0, EV_KEY, KEY_Q, UP);
  put(child, 0, EV_REL, REL_WHEEL, 1);
  send_signal(child, SIGCONT);
  expect_key(child, KEY_LEFTCTRL, DOWN);
  expect_event(child, EV_REL, REL_WHEEL, 1);

  send_signal(child, number);
  expect_key(child, KEY_LEFTCTRL, UP);
  expect_key(child, KEY_D, DOWN);
  expect_key(child, KEY_D, UP);
  if (number == SIGTSTP) {
    expect_suspended(child, number);
    end_backlog(child);
  }
  expect_exit(child, 0);
}

// Taps a key from 0 to 60 ms. Then presses `first` at `ms`, with `second` unless that's 0, and
// keeps them down for a second. Returns the first key that comes out after the tap.
static int hold_after_tap(const char *program, int tapped, int ms, int first, int second) {
  struct child child = start(program);
  begin_backlog(child);
  put(child, 0, EV_KEY, tapped, DOWN);
  put(child, 60, EV_KEY, tapped, UP);
  put(child, ms, EV_KEY, first, DOWN);
  if (second) put(child, ms, EV_KEY, second, DOWN);
  put(child, ms + 1000, EV_KEY, first, UP);
  end_backlog(child);

  assert(next_press(child) == tapped);
  int meaning = next_press(child);
  while (next_press(child) != KEY_RESERVED) continue;
  expect_exit(child, 0);
  return meaning;
}

static void test_only_shift_and_escape_work_while_typing(const char *program) {
  const struct { int first, second, in_run, after_pause; } cases[] = {
      {KEY_F, 0, KEY_F, KEY_LEFTCTRL},          {KEY_J, 0, KEY_J, KEY_RIGHTCTRL},
      {KEY_S, KEY_D, KEY_S, KEY_LEFTALT},       {KEY_SPACE, KEY_H, KEY_SPACE, KEY_LEFT},
      {KEY_D, 0, KEY_LEFTSHIFT, KEY_LEFTSHIFT}, {KEY_K, 0, KEY_RIGHTSHIFT, KEY_RIGHTSHIFT},
      {KEY_J, KEY_K, KEY_ESC, KEY_ESC},
  };
  for (size_t i = 0; i < COUNT(cases); i++) {
    int first = cases[i].first, second = cases[i].second;
    assert(hold_after_tap(program, KEY_A, 149, first, second) == cases[i].in_run);
    assert(hold_after_tap(program, KEY_A, 150, first, second) == cases[i].after_pause);
  }
}

static void test_a_tapped_key_can_repeat(const char *program) {
  assert(hold_after_tap(program, KEY_J, 60 + 119, KEY_J, 0) == KEY_J);
  assert(hold_after_tap(program, KEY_J, 60 + 120, KEY_J, 0) == KEY_RIGHTCTRL);
}

static void test_a_combination_under_space(struct child child, int real, int modifier, int key) {
  begin_backlog(child);
  put(child, 0, EV_KEY, KEY_SPACE, DOWN);
  put(child, 250, EV_KEY, real, DOWN);
  put(child, 900, EV_KEY, real, UP);
  put(child, 950, EV_KEY, KEY_SPACE, UP);
  end_backlog(child);

  expect_key(child, modifier, DOWN);
  expect_key(child, key, DOWN);
  expect_key(child, key, UP);
  expect_key(child, modifier, UP);
  expect_exit(child, 0);
}

int main(int argc, char **argv) {
  assert(argc == 2);
  alarm(60);  // A missing event would otherwise hang the test.
  signal(SIGPIPE, SIG_IGN);  // Writing to a daemon that has gone then fails an assertion.
  test_a_backlog_is_judged_by_its_own_times(start(argv[1]));
  test_a_wheel_in_a_backlog_gets_its_modifier(start(argv[1]));
  test_the_mouse_overtakes_a_key_that_is_held_back(start(argv[1]));
  test_other_events_follow_just_the_decisions_that_were_due(argv[1]);
  test_a_signal_releases_keys(start(argv[1]), SIGHUP);
  test_a_signal_releases_keys(start(argv[1]), SIGINT);
  test_a_signal_releases_keys(start(argv[1]), SIGQUIT);
  test_a_signal_releases_keys(start(argv[1]), SIGTERM);
  test_no_signal_leaves_a_key_down(argv[1]);
  test_no_ignored_signal_does_anything(argv[1]);
  test_undo_is_released_before_a_suspension(start(argv[1]));
  test_it_can_be_continued_at_any_moment(start(argv[1]));
  test_a_loss_by_a_signal_makes_no_shortcut(argv[1], SIGTERM);
  test_a_loss_by_a_signal_makes_no_shortcut(argv[1], SIGTSTP);
  test_an_impossible_time_releases_keys(argv[1], LONG_MAX, 0);
  test_an_impossible_time_releases_keys(argv[1], 1, LONG_MAX);
  test_an_impossible_time_releases_keys(argv[1], 0, (1L << 59) + 1);
  test_an_impossible_time_releases_keys(argv[1], 0, -(1L << 59) - 1);
  test_lost_input_releases_keys(start(argv[1]));
  test_a_modifier_stays_off_after_a_loss(start(argv[1]));
  test_half_an_event_at_the_end_is_dropped_quietly(argv[1]);
  test_typing_is_kept_wherever_input_is_lost(argv[1]);
  test_a_roll_whose_releases_are_lost_is_typed(start(argv[1]));
  test_only_shift_and_escape_work_while_typing(argv[1]);
  test_a_tapped_key_can_repeat(argv[1]);
  test_a_combination_under_space(start(argv[1]), KEY_U, KEY_LEFTSHIFT, KEY_9);
  test_a_combination_under_space(start(argv[1]), KEY_I, KEY_LEFTSHIFT, KEY_0);
  test_a_combination_under_space(start(argv[1]), KEY_Z, KEY_LEFTCTRL, KEY_Z);
}
