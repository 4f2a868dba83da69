// Tests what only shows from C: ownership, failures and a long session.
#include <assert.h>
#include <stdio.h>
#include <string.h>
#include <time.h>

#include "bindings.h"

static const taphold_Timing timing = {.tap_time = MS(200), .chord_time = MS(40)};

static taphold_ResolverOrBadKeymap make_resolver(
    const taphold_Binding *keymap, size_t count, taphold_Timing times) {
  return taphold_Resolver_new((taphold_BindingSlice){keymap, count}, &times);
}

// The keymap is gone when this returns, so the resolver has to have its own copy.
static taphold_Resolver home_row(void) {
  taphold_Binding keymap[] = {
      HELD(0, SEND(KEY_LEFTCTRL), KEY_F),
      HELD(0, SEND(KEY_LEFTSHIFT), KEY_D),
      HELD(0, SEND(KEY_LEFTALT), KEY_S, KEY_D),
  };
  taphold_ResolverOrBadKeymap made = make_resolver(keymap, COUNT(keymap), timing);
  assert(made.kind == taphold_ResolverOrBadKeymap_ok);
  return made.ok;
}

static void expect_only(taphold_Output output, uint16_t key, taphold_Motion motion) {
  assert(output.events.size == 1 && !output.deadline.is_some);
  assert(output.events.data[0].key == key && output.events.data[0].motion == motion);
  taphold_drop_Output(&output);
}

static void test_hold(void) {
  taphold_Resolver resolver = home_row();
  taphold_Output output = taphold_Resolver_push(&resolver, KEY_F, taphold_Motion_press, MS(5));
  assert(output.events.size == 0 && output.deadline.is_some && output.deadline.value == MS(205));
  taphold_drop_Output(&output);

  output = taphold_Resolver_advance(&resolver, MS(205));
  expect_only(output, KEY_LEFTCTRL, taphold_Motion_press);
  output = taphold_Resolver_release_all(&resolver, MS(300));
  expect_only(output, KEY_LEFTCTRL, taphold_Motion_release);
  taphold_drop_Resolver(&resolver);
}

static taphold_BadKeymap refusal_of(
    const taphold_Binding *keymap, size_t count, taphold_Timing times) {
  taphold_ResolverOrBadKeymap made = make_resolver(keymap, count, times);
  assert(made.kind == taphold_ResolverOrBadKeymap_failed);
  return made.failed;
}

static void expect_message(taphold_BadKeymap problem, const char *expected) {
  taphold_Text message = taphold_describe(&problem);
  assert(message.size == strlen(expected) && memcmp(message.data, expected, message.size) == 0);
  taphold_drop_Text(&message);
}

static void test_bad_keymap(void) {
  taphold_Binding keymap[] = {HELD(0, LAYER(1), KEY_A), PRESSED(0, SEND(KEY_ESC), KEY_J, KEY_J)};
  taphold_BadKeymap problem = refusal_of(keymap, COUNT(keymap), timing);
  assert(problem.kind == taphold_BadKeymap_repeated_key && problem.repeated_key == 1);
  expect_message(problem, "binding 1 has a key twice");
}

static void test_bad_combination(taphold_Effect bad, const char *expected) {
  taphold_Binding keymap[] = {HELD(0, LAYER(1), KEY_A), PRESSED(1, bad, KEY_U)};
  expect_message(refusal_of(keymap, COUNT(keymap), timing), expected);
}

static void test_bad_timing(taphold_Timing bad) {
  taphold_Binding keymap[] = {HELD(0, LAYER(1), KEY_A)};
  assert(refusal_of(keymap, COUNT(keymap), bad).kind == taphold_BadKeymap_bad_timing);
}

static const uint16_t word[] = {KEY_A, KEY_S, KEY_D, KEY_F};

// Checks that the presses spell `word` over and over, and so do the releases. Counts each.
static void expect_word(taphold_Output output, size_t counts[2]) {
  for (size_t i = 0; i < output.events.size; i++) {
    taphold_KeyEvent event = output.events.data[i];
    size_t position = counts[event.motion]++;
    assert(event.key == word[position % COUNT(word)]);
  }
  taphold_drop_Output(&output);
}

static void test_a_million_rolled_letters(void) {
  const size_t total = 1000000;
  size_t counts[2] = {0, 0};
  taphold_Resolver resolver = home_row();
  clock_t start = clock();

  for (size_t i = 0; i < total; i++) {
    uint16_t key = word[i % COUNT(word)], previous = word[(i + COUNT(word) - 1) % COUNT(word)];
    taphold_Moment down = MS(i * 30), up = down + MS(20);
    expect_word(taphold_Resolver_push(&resolver, key, taphold_Motion_press, down), counts);
    expect_word(taphold_Resolver_push(&resolver, previous, taphold_Motion_release, up), counts);
  }
  expect_word(taphold_Resolver_release_all(&resolver, MS(total * 30)), counts);

  printf("%.0f ns an event\n", (clock() - start) * 1e9 / CLOCKS_PER_SEC / (2 * total));
  assert(counts[taphold_Motion_press] == total && counts[taphold_Motion_release] == total);
  taphold_drop_Resolver(&resolver);
}

int main(void) {
  test_hold();
  test_bad_keymap();
  test_bad_combination(COMBINATION(KEY_A, KEY_9),
                       "binding 1 has a combination whose modifier isn't a modifier");
  test_bad_combination(COMBINATION(KEY_LEFTSHIFT, KEY_LEFTCTRL),
                       "binding 1 has a combination whose key is a modifier");
  test_bad_timing((taphold_Timing){.tap_time = MS(200), .chord_time = MS(40), .typing_time = -1});
  test_bad_timing((taphold_Timing){.tap_time = MS(200), .chord_time = MS(40), .repeat_time = -1});
  test_a_million_rolled_letters();
}
