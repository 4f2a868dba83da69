// The daemon's two kinds of timer: a file to wait on, and a ticker that interrupts a write.
#ifndef DAEMON_TIMERS_H
#define DAEMON_TIMERS_H

#include <err.h>
#include <signal.h>
#include <stdbool.h>
#include <stdint.h>
#include <sys/timerfd.h>
#include <time.h>

enum { SECOND = 1000000 };  // Times are in microseconds.

// Returns a file that's readable once its time has come.
static int new_timer(void) {
  int timer = timerfd_create(CLOCK_MONOTONIC, 0);
  if (timer < 0) err(1, "timerfd_create");
  return timer;
}

// A wait of 0 stops it.
static void set_timer(int timer, int64_t wait) {
  struct itimerspec setting = {.it_value = {wait / SECOND, wait % SECOND * 1000}};
  if (timerfd_settime(timer, 0, &setting, NULL) < 0) err(1, "timerfd_settime");
}

// Interrupts a blocking write every 20 ms, so that the daemon can look for signals. Making the
// output non-blocking would do so for every program that shares it.
struct ticker { timer_t timer; bool is_on; };

static void on_tick(int number) { (void)number; }

// It uses SIGURG, which does nothing to a program anyway.
static struct ticker new_ticker(void) {
  sigset_t ticks;
  sigemptyset(&ticks);
  sigaddset(&ticks, SIGURG);
  sigaction(SIGURG, &(struct sigaction){.sa_handler = on_tick}, NULL);
  sigprocmask(SIG_UNBLOCK, &ticks, NULL);

  struct ticker ticker = {0};
  struct sigevent tick = {.sigev_notify = SIGEV_SIGNAL, .sigev_signo = SIGURG};
  if (timer_create(CLOCK_MONOTONIC, &tick, &ticker.timer) < 0) err(1, "timer_create");
  return ticker;
}

static void set_ticker(struct ticker *ticker, bool is_on) {
  if (ticker->is_on == is_on) return;

  ticker->is_on = is_on;
  struct timespec period = {0, is_on ? 20 * 1000 * 1000 : 0};
  struct itimerspec setting = {period, period};
  if (timer_settime(ticker->timer, 0, &setting, NULL) < 0) err(1, "timer_settime");
}

#endif
