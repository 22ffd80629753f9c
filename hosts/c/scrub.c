// A small caller. It reads a call from standard input a packet at a time, as a media daemon would,
// writes the recording to a file, and prints the digits. Audio is raw mono 16-bit samples.
#include <stdio.h>
#include <stdlib.h>
#include "keytone.h"

static void print_digit(void *context, const keytone_Digit *digit) {
  const long *hz = context;
  printf("%c at %.3f s\n", (char)digit->symbol, (double)digit->position / *hz);
}

static void print_result(void *context, const keytone_EntryResult *result) {
  static const char *const reasons[] = {
    [keytone_Reason_full] = "full",
    [keytone_Reason_hash] = "hash",
    [keytone_Reason_timed_out] = "timed out",
    [keytone_Reason_canceled] = "canceled",
    [keytone_Reason_hung_up] = "hung up",
  };

  const long *hz = context;
  printf("entry \"%.*s\" from %.3f to %.3f s: %s\n", (int)result->number.count,
         (const char *)result->number.digits.data, (double)result->opened / *hz,
         (double)result->ended / *hz, reasons[result->reason]);
}

static int fail(const char *message) {
  fprintf(stderr, "scrub: %s\n", message);
  return 1;
}

int main(int argc, char **argv) {
  if (argc != 3) return fail("usage: scrub RATE RECORDING < CALL");

  char *end;
  long hz = strtol(argv[1], &end, 10);
  keytone_RateOrNone rate = keytone_Rate_from_hz(hz);
  if (*end || !rate.is_some) return fail("the rate must be 8000, 16000, 24000, 32000 or 48000");

  FILE *recording = fopen(argv[2], "wb");
  if (!recording) return fail("can't open the recording");

  keytone_Remover remover;
  keytone_Remover_new(rate.value, &remover);

  int16_t audio[keytone_max_delay];
  size_t packet_bytes = hz / 50 * sizeof *audio, bytes;
  do {
    bytes = fread(audio, 1, packet_bytes, stdin);
    keytone_MutableI16Slice packet = {audio, bytes / sizeof *audio};
    int64_t count = keytone_Remover_push(&remover, packet, print_digit, &hz, print_result, &hz);
    fwrite(audio, sizeof *audio, count, recording);
  } while (bytes == packet_bytes);

  keytone_MutableI16Slice room = {audio, keytone_max_delay};
  keytone_IntOrBufferTooSmall rest =
    keytone_Remover_flush(&remover, room, print_digit, &hz, print_result, &hz);
  if (rest.kind != keytone_IntOrBufferTooSmall_ok) abort();  // keytone_max_delay is always enough.
  fwrite(audio, sizeof *audio, rest.ok, recording);
  keytone_drop_Remover(&remover);

  if (ferror(recording) || fclose(recording)) return fail("can't write the recording");
  if (ferror(stdout) || fflush(stdout)) return fail("can't write the digits");
  if (ferror(stdin)) return fail("can't read the call");
  if (bytes % sizeof *audio) return fail("the call ends in the middle of a sample");
  return 0;
}
