// Writes raw 8 kHz audio of someone typing, with 100 ms of silence and 100 ms of tone for each key.
#include <stdio.h>
#include <string.h>
#include "tones.h"

int main(int argc, char **argv) {
  if (argc != 2 || argv[1][strspn(argv[1], KEYS)]) {
    fputs("usage: dial KEYS > CALL, where each key is one of " KEYS "\n", stderr);
    return 1;
  }

  const char *keys = KEYS;
  for (const char *symbol = argv[1]; *symbol; symbol++) {
    for (long i = -800; i < 800; i++) {
      int16_t sample = i < 0 ? 0 : key_sample(strchr(keys, *symbol) - keys, i, 8000);
      fwrite(&sample, sizeof sample, 1, stdout);
    }
  }

  return ferror(stdout) || fflush(stdout);
}
