// Tests the built library from C: long calls on several threads at once, over a G.711 line that
// loses packets, the longest number that an entry can take, and a long loss.
#include <pthread.h>
#include <stdio.h>
#include <stdlib.h>
#include <string.h>
#include <time.h>
#include "keytone.h"
#include "tones.h"

#define EXPECT(condition) \
  ((condition) ? (void)0 : (fprintf(stderr, "line %d: failed: %s\n", __LINE__, #condition), exit(1)))

enum { MAX_SECONDS = 3600 };

typedef struct { int key; bool is_short; long from, to; } Press;

// A call has one press in each second.
typedef struct {
  long hz, seconds, digits;
  unsigned seed;
  Press presses[MAX_SECONDS];
  int16_t *input, *output;
} Call;

static long below(Call *call, long limit) { return rand_r(&call->seed) % limit; }

// Returns what's left of a sample once it has been encoded as mu-law and decoded.
static int16_t through_mu_law(int sample) {
  int biased = abs(sample) + 132, shift = 3;
  while (biased >> shift >= 32) shift++;
  int magnitude = (biased >> shift << shift) + (1 << (shift - 1)) - 132;
  return sample < 0 ? -magnitude : magnitude;
}

static void make_input(Call *call) {
  long ms = call->hz / 1000;
  for (long second = 0; second < call->seconds; second++) {
    Press *press = &call->presses[second];
    press->key = below(call, 16);
    press->from = second * call->hz + 100 * ms + below(call, 300 * ms);
    press->is_short = second % 2;
    long length = press->is_short ? 40 * ms + below(call, 40 * ms) : 80 * ms + below(call, 300 * ms);
    press->to = press->from + length;

    for (long i = second * call->hz; i < (second + 1) * call->hz; i++) {
      int tone = press->from <= i && i < press->to ? key_sample(press->key, i, call->hz) : 0;
      call->input[i] = through_mu_law(tone + below(call, 201) - 100);
    }

    // One packet of each press is lost, at least 2 ms from either end.
    long lost = press->from + 2 * ms + below(call, press->to - press->from - 24 * ms);
    memset(call->input + lost, 0, 20 * ms * sizeof(int16_t));
  }
}

static void check_digit(void *context, const keytone_Digit *digit) {
  Call *call = context;
  EXPECT(call->digits < call->seconds);
  const Press *press = &call->presses[call->digits++];
  EXPECT((char)digit->symbol == KEYS[press->key]);

  // A short press that has lost a packet may only be recognized once it has ended, which the
  // filter of a wide rate delays by up to half a millisecond.
  long lateness = call->hz / 100 + (call->hz > 8000 ? call->hz / 2000 : 0);
  long latest = press->to + (press->is_short ? lateness : 0);
  EXPECT(press->from < digit->position && digit->position <= latest);
}

static void no_result(void *context, const keytone_EntryResult *result) {
  (void)context, (void)result;
  EXPECT(!"a result with no entry");
}

// Pushes packets of 0 to 40 ms, and then flushes.
static void make_output(Call *call) {
  keytone_RateOrNone rate = keytone_Rate_from_hz(call->hz);
  EXPECT(rate.is_some);
  keytone_Remover remover;
  keytone_Remover_new(rate.value, &remover);

  int16_t packet[keytone_max_delay];
  long size = call->seconds * call->hz, delay = keytone_Rate_delay(rate.value), written = 0;
  for (long taken = 0; taken < size;) {
    long count = below(call, call->hz / 25);
    if (count > size - taken) count = size - taken;
    memcpy(packet, call->input + taken, count * sizeof *packet);
    taken += count;

    keytone_MutableI16Slice audio = {packet, count};
    count = keytone_Remover_push(&remover, audio, check_digit, call, no_result, NULL);
    memcpy(call->output + written, packet, count * sizeof *packet);
    written += count;
    EXPECT(written == (taken > delay ? taken - delay : 0));
  }

  keytone_MutableI16Slice room = {call->output + written, delay - 1};
  keytone_IntOrBufferTooSmall rest =
    keytone_Remover_flush(&remover, room, check_digit, call, no_result, NULL);
  EXPECT(rest.kind == keytone_IntOrBufferTooSmall_failed && rest.failed.needed == delay);

  room.size = delay;
  rest = keytone_Remover_flush(&remover, room, check_digit, call, no_result, NULL);
  EXPECT(rest.kind == keytone_IntOrBufferTooSmall_ok && written + rest.ok == size);
  keytone_drop_Remover(&remover);
}

static void check_output(const Call *call) {
  EXPECT(call->digits == call->seconds);
  long margin = 15 * call->hz / 1000;
  for (long i = 0; i < call->seconds * call->hz; i++) {
    const Press *press = &call->presses[i / call->hz];
    if (press->from <= i && i < press->to) {
      EXPECT(call->output[i] == lrint(4000 * sin(2 * M_PI * (400 * i % call->hz) / call->hz)));
    } else if (i < press->from - margin || i >= press->to + margin) {
      EXPECT(call->output[i] == call->input[i]);
    }
  }
}

static double thread_seconds(void) {
  struct timespec now;
  clock_gettime(CLOCK_THREAD_CPUTIME_ID, &now);
  return now.tv_sec + now.tv_nsec / 1e9;
}

static void *test_call(void *context) {
  Call *call = context;
  call->input = calloc(call->seconds * call->hz, sizeof(int16_t));
  call->output = calloc(call->seconds * call->hz, sizeof(int16_t));
  EXPECT(call->input && call->output);

  make_input(call);
  double start = thread_seconds();
  make_output(call);
  printf("%ld s at %ld Hz took %.3f s\n", call->seconds, call->hz, thread_seconds() - start);
  check_output(call);

  free(call->input);
  free(call->output);
  return NULL;
}

typedef struct { int count, later_digits; keytone_EntryResult last; } Results;

static void keep_result(void *context, const keytone_EntryResult *result) {
  Results *results = context;
  results->count++;
  results->last = *result;
}

static void no_digit(void *context, const keytone_Digit *digit) {
  (void)context, (void)digit;
  EXPECT(!"a digit that the entry should have taken");
}

// Types 32 digits at the highest rate, each just as the longest wait runs out. The line has a
// constant offset, so that a sample that isn't silenced shows.
static void test_longest_entry(void) {
  enum { HZ = 48000, PACKET = HZ / 50, WAIT = 60 * HZ, RECOGNITION = 30 * HZ / 1000 };
  const char *keys = KEYS, *number = "40710123456789987654321055500918";
  keytone_Remover remover;
  keytone_Remover_new(keytone_Rate_khz48, &remover);
  EXPECT(keytone_Remover_open_entry(&remover, 32, 60000).kind == keytone_NothingOrRefusal_ok);

  Results results = {0};
  int16_t packet[PACKET];
  for (long position = 0; position < 32L * WAIT + HZ; position += PACKET) {
    keytone_IntOrNone progress = keytone_Remover_entry_progress(&remover);
    EXPECT(position < 32L * WAIT ? progress.is_some && progress.value == position / WAIT
                                 : !progress.is_some);
    for (long i = 0; i < PACKET; i++) {
      long waits = (position + i + RECOGNITION) / WAIT, age = (position + i + RECOGNITION) % WAIT;
      bool is_down = waits > 0 && age < HZ / 10;
      packet[i] = 10 + (is_down ? key_sample(strchr(keys, number[waits - 1]) - keys, age, HZ) : 0);
    }

    keytone_MutableI16Slice audio = {packet, PACKET};
    keytone_Remover_push(&remover, audio, no_digit, NULL, keep_result, &results);
    for (long i = 0; i < PACKET; i++) EXPECT(packet[i] == 0);
  }

  const keytone_EntryResult *result = &results.last;
  EXPECT(results.count == 1 && result->reason == keytone_Reason_full);
  EXPECT(result->opened == 0 && result->ended == 32L * WAIT);
  EXPECT(result->number.count == 32 && !memcmp(result->number.digits.data, number, 32));

  EXPECT(keytone_Remover_open_entry(&remover, 1, 1000).kind == keytone_NothingOrRefusal_ok);
  keytone_NothingOrNoOpenEntry first = keytone_Remover_cancel_entry(&remover, keep_result, &results);
  keytone_NothingOrNoOpenEntry again = keytone_Remover_cancel_entry(&remover, keep_result, &results);
  EXPECT(first.kind == keytone_NothingOrNoOpenEntry_ok);
  EXPECT(again.kind == keytone_NothingOrNoOpenEntry_failed);
  EXPECT(results.count == 2 && result->reason == keytone_Reason_canceled && !result->number.count);
  keytone_drop_Remover(&remover);
}

static void count_later_digit(void *context, const keytone_Digit *digit) {
  Results *results = context;
  EXPECT(results->count == 1 && digit->position > results->last.ended);
  results->later_digits++;
}

// A result comes before the later digits of the same push.
static void test_order_of_callbacks(void) {
  int16_t audio[3200];
  for (long i = 0; i < 3200; i++) audio[i] = i % 1600 < 800 ? key_sample(i / 1600, i, 8000) : 0;

  keytone_Remover remover;
  keytone_Remover_new(keytone_Rate_khz8, &remover);
  EXPECT(keytone_Remover_open_entry(&remover, 1, 1000).kind == keytone_NothingOrRefusal_ok);

  Results results = {0};
  keytone_MutableI16Slice packet = {audio, 3200};
  keytone_Remover_push(&remover, packet, count_later_digit, &results, keep_result, &results);
  EXPECT(results.later_digits == 1);
  keytone_drop_Remover(&remover);
}

// Reports an hour's loss at once, in a buffer that still holds old audio, while an entry times out.
static void test_long_loss(void) {
  enum { HZ = 8000, PACKET = HZ / 50, DELAY = HZ / 10, LOST = MAX_SECONDS * HZ };
  static int16_t audio[LOST];
  keytone_Remover remover;
  keytone_Remover_new(keytone_Rate_khz8, &remover);

  Results results = {0};
  for (long i = 0; i < LOST; i++) audio[i] = 1 + i % PACKET;
  keytone_MutableI16Slice packet = {audio, PACKET}, room = {audio, 2 * PACKET};
  EXPECT(!keytone_Remover_push(&remover, packet, no_digit, NULL, no_result, NULL));
  EXPECT(!keytone_Remover_report_loss(&remover, room, no_digit, NULL, no_result, NULL));

  // The entry silences the last 20 ms that would be filled.
  EXPECT(keytone_Remover_open_entry(&remover, 4, 60000).kind == keytone_NothingOrRefusal_ok);
  room.size = LOST;
  long count = keytone_Remover_report_loss(&remover, room, no_digit, NULL, keep_result, &results);
  EXPECT(count == 3 * PACKET + LOST - DELAY);
  for (long i = 0; i < LOST; i++) EXPECT(audio[i] == (i < 3 * PACKET ? 1 + i % PACKET : 0));
  EXPECT(results.count == 1 && results.last.reason == keytone_Reason_timed_out);
  EXPECT(results.last.opened == 3 * PACKET && results.last.ended == 3 * PACKET + 60 * HZ);
  keytone_drop_Remover(&remover);
}

int main(void) {
  static Call calls[] = {
    {.hz = 8000, .seconds = MAX_SECONDS, .seed = 1},
    {.hz = 16000, .seconds = 300, .seed = 2},
    {.hz = 24000, .seconds = 300, .seed = 3},
    {.hz = 32000, .seconds = 300, .seed = 4},
    {.hz = 48000, .seconds = 300, .seed = 5},
  };
  enum { CALLS = sizeof calls / sizeof *calls };

  pthread_t threads[CALLS];
  for (int i = 0; i < CALLS; i++) EXPECT(!pthread_create(&threads[i], NULL, test_call, &calls[i]));
  test_longest_entry();
  test_order_of_callbacks();
  test_long_loss();
  for (int i = 0; i < CALLS; i++) EXPECT(!pthread_join(threads[i], NULL));
}
