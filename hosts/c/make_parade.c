// Writes two minutes of a synthetic parade to standard output, as raw samples. With --breaks, each
// tune stops for a bar.

#include "parade.h"

#include <stdio.h>
#include <string.h>

int main(int argc, char **argv) {
  bool has_breaks = argc > 1 && strcmp(argv[1], "--breaks") == 0;
  static ParadeMinute minute;
  for (uint64_t seed = 1; seed <= 2; seed++) {
    parade_play(&minute, seed, has_breaks);
    if (fwrite(minute.samples, sizeof minute.samples, 1, stdout) != 1) return 1;
  }

  return fflush(stdout) != 0;
}
