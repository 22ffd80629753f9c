// Plays the customer's keypad, for the demo and the tests.
#pragma once
#include <math.h>
#include <stdint.h>

#define KEYS "123A456B789C*0#D"

// Returns one sample of the key that has this index in KEYS.
static inline int16_t key_sample(int key, long position, long hz) {
  static const double low[] = {697, 770, 852, 941}, high[] = {1209, 1336, 1477, 1633};
  double angle = 2 * M_PI * position / hz;
  return (int16_t)lrint(7000 * (sin(low[key / 4] * angle) + sin(high[key % 4] * angle)));
}
