// Which signals end, suspend or continue the daemon. They're kept pending, so that it can release
// its keys first.
#ifndef DAEMON_SIGNALS_H
#define DAEMON_SIGNALS_H

#include <err.h>
#include <signal.h>
#include <stdbool.h>
#include <stdint.h>
#include <sys/signalfd.h>
#include <sys/syscall.h>
#include <unistd.h>

static bool is_ignored(int number) {
  struct sigaction action;
  return sigaction(number, NULL, &action) == 0 && action.sa_handler == SIG_IGN;
}

// What a signal does to the daemon. These are bits, so that several can be asked for at once.
enum response { LEFT_ALONE = 0, ENDS_IT = 1, SUSPENDS_IT = 2, CONTINUES_IT = 4 };

static enum response response_to(int number) {
  if (is_ignored(number)) return LEFT_ALONE;  // It would be delivered if it were blocked.

  switch (number) {
    case SIGCHLD: case SIGURG: case SIGWINCH:
      return LEFT_ALONE;  // These are harmless.
    case SIGABRT: case SIGBUS: case SIGFPE: case SIGILL: case SIGSEGV: case SIGSYS: case SIGTRAP:
      return LEFT_ALONE;  // These mean a crash.
    case SIGSTOP: case SIGTSTP: case SIGTTIN: case SIGTTOU:
      return SUSPENDS_IT;
    case SIGCONT:
      return CONTINUES_IT;  // It stays pending until the next signal to suspend cancels it.
    default:
      return ENDS_IT;
  }
}

static sigset_t signals_with(int responses) {
  sigset_t signals;
  sigemptyset(&signals);
  for (int number = 1; number <= SIGRTMAX; number++) {
    if (response_to(number) & responses) sigaddset(&signals, number);
  }
  return signals;
}

// Blocks these signals, and returns a file that's readable while one is pending. It's never read,
// so the signal stays pending.
static int catch_signals(int responses) {
  sigset_t signals = signals_with(responses);
  sigprocmask(SIG_BLOCK, &signals, NULL);

  int file = signalfd(-1, &signals, 0);
  if (file < 0) err(1, "signalfd");
  return file;
}

// The C library keeps the signals from 32 up to SIGRTMIN for its threads, and its own functions
// won't catch or block them. There are no threads here, so one would end the daemon with keys down.
static void block_reserved_signals(void) {
  uint64_t reserved = 0;
  for (int number = 32; number < SIGRTMIN; number++) reserved |= (uint64_t)1 << (number - 1);
  syscall(SYS_rt_sigprocmask, SIG_BLOCK, &reserved, NULL, sizeof reserved);
}

static bool is_pending(int responses) {
  sigset_t pending;
  sigpending(&pending);
  for (int number = 1; number <= SIGRTMAX; number++) {
    if (sigismember(&pending, number) == 1 && (response_to(number) & responses)) return true;
  }
  return false;
}

// Lets a pending signal suspend the daemon, and returns once it's continued. SIGCONT cancels that
// signal, so even one that has only just come counts.
static void be_suspended(void) {
  sigset_t suspends = signals_with(SUSPENDS_IT);
  sigprocmask(SIG_UNBLOCK, &suspends, NULL);
  sigprocmask(SIG_BLOCK, &suspends, NULL);
}

#endif
