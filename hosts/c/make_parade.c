// Writes two minutes of a synthetic parade to standard output, as raw samples.

#include "parade.h"

#include <stdio.h>

int main(void) {
  static ParadeMinute minute;
  for (uint64_t seed = 1; seed <= 2; seed++) {
    parade_play(&minute, seed);
    if (fwrite(minute.samples, sizeof minute.samples, 1, stdout) != 1) return 1;
  }

  return fflush(stdout) != 0;
}
