// A small caller. It reads a call from standard input a packet at a time, as a media daemon would,
// writes the recording to a file, and prints the digits. Audio is raw mono 16-bit samples. It can
// also open an entry at a given time, and print its result.
#include <limits.h>
#include <stdio.h>
#include <stdlib.h>
#include "keytone.h"

static void print_digit(void *context, const keytone_Digit *digit) {
  const long *hz = context;
  printf("%c at %.3f s\n", (char)digit->symbol, (double)digit->position / *hz);
}

static void print_result(void *context, const keytone_EntryResult *result) {
  static const char *const reasons[] = {
    [keytone_Reason_full] = "full",
    [keytone_Reason_hash] = "hash",
    [keytone_Reason_timed_out] = "timed out",
    [keytone_Reason_canceled] = "canceled",
    [keytone_Reason_hung_up] = "hung up",
  };

  const long *hz = context;
  printf("entry \"%.*s\" from %.3f to %.3f s: %s\n", (int)result->number.count,
         (const char *)result->number.digits.data, (double)result->opened / *hz,
         (double)result->ended / *hz, reasons[result->reason]);
}

static int fail(const char *message) {
  fprintf(stderr, "scrub: %s\n", message);
  return 1;
}

static const char *const refusals[] = {
  [keytone_Refusal_bad_digit_count] = "an entry must take 1 to 32 digits",
  [keytone_Refusal_bad_wait] = "an entry's wait must be 1000 to 60000 ms",
  [keytone_Refusal_already_open] = "an entry is already open",
};

// Returns a negative number for anything but a whole number of 0 or more.
static long parse_number(const char *text) {
  char *end;
  long number = strtol(text, &end, 10);
  return end == text || *end ? -1 : number;
}

int main(int argc, char **argv) {
  if (argc != 3 && argc != 6) {
    return fail("usage: scrub RATE RECORDING [ENTRY_AT_MS MAX_DIGITS WAIT_MS] < CALL");
  }

  long hz = parse_number(argv[1]);
  keytone_RateOrNone rate = keytone_Rate_from_hz(hz);
  if (!rate.is_some) return fail("the rate must be 8000, 16000, 24000, 32000 or 48000");

  // The position of the entry's opening, or -1 if there's none to come.
  long entry_at = -1;
  if (argc == 6) {
    long ms = parse_number(argv[3]);
    if (ms < 0 || ms > LONG_MAX / hz) return fail("the entry's time must be a count of ms");
    entry_at = ms * hz / 1000;
  }

  FILE *recording = fopen(argv[2], "wb");
  if (!recording) return fail("can't open the recording");

  keytone_Remover remover;
  keytone_Remover_new(rate.value, &remover);

  int16_t audio[keytone_max_delay];
  size_t packet_bytes, bytes;
  long position = 0;
  do {
    if (position == entry_at) {
      keytone_NothingOrRefusal opening =
        keytone_Remover_open_entry(&remover, parse_number(argv[4]), parse_number(argv[5]));
      if (opening.kind != keytone_NothingOrRefusal_ok) return fail(refusals[opening.failed]);
      entry_at = -1;
    }

    // An entry opens between pushes, so the packet before it is cut short.
    long packet_size = hz / 50;
    if (entry_at >= 0 && entry_at - position < packet_size) packet_size = entry_at - position;

    packet_bytes = packet_size * sizeof *audio;
    bytes = fread(audio, 1, packet_bytes, stdin);
    keytone_MutableI16Slice packet = {audio, bytes / sizeof *audio};
    int64_t count = keytone_Remover_push(&remover, packet, print_digit, &hz, print_result, &hz);
    fwrite(audio, sizeof *audio, count, recording);
    position += packet.size;
  } while (bytes == packet_bytes);

  keytone_MutableI16Slice room = {audio, keytone_max_delay};
  keytone_IntOrBufferTooSmall rest =
    keytone_Remover_flush(&remover, room, print_digit, &hz, print_result, &hz);
  if (rest.kind != keytone_IntOrBufferTooSmall_ok) abort();  // keytone_max_delay is always enough.
  fwrite(audio, sizeof *audio, rest.ok, recording);
  keytone_drop_Remover(&remover);

  if (ferror(recording) || fclose(recording)) return fail("can't write the recording");
  if (ferror(stdout) || fflush(stdout)) return fail("can't write the digits");
  if (ferror(stdin)) return fail("can't read the call");
  if (bytes % sizeof *audio) return fail("the call ends in the middle of a sample");
  if (entry_at >= 0) return fail("the call ends before the entry's time");
  return 0;
}
