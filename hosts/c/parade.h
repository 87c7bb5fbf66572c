// A synthetic parade in stereo at 44.1 kHz, for the demo and the C tests. Each minute has a tune whose
// tempo drifts for 48 seconds, then a crowd for 8, and then dead silence for 4.

#pragma once

#include <math.h>
#include <stdbool.h>
#include <stdint.h>
#include <stdlib.h>

enum {
  parade_rate = 44100,
  parade_minute_frames = 60 * parade_rate,
  parade_crowd_start = 48 * parade_rate,
  parade_silence_start = 56 * parade_rate,
};

// `beats` has the frames where the beats really are.
typedef struct {
  int16_t samples[2 * parade_minute_frames];
  int64_t beats[128];
  int beat_count;
} ParadeMinute;

// From -1 to 1.
static inline double parade_noise(uint64_t *seed) {
  *seed = *seed * 6364136223846793005u + 1442695040888963407u;
  return (double)(*seed >> 11) / (double)(1ull << 52) - 1;
}

// The bass drum is on the left, and the snare on the right.
static inline void parade_strike(ParadeMinute *minute, int at, double bass, double snare, uint64_t *seed) {
  for (int i = 0; i < parade_rate / 4; i++) {
    double t = (double)i / parade_rate;
    int16_t *frame = &minute->samples[2 * (at + i)];
    if (bass > 0) frame[0] += (int16_t)(9000 * bass * exp(-t / 0.07) * sin(2 * M_PI * 62 * t));
    if (snare > 0) frame[1] += (int16_t)(7000 * snare * exp(-t / 0.03) * parade_noise(seed));
  }
}

// Each seed gives another minute. If it has a break, the band rests for its seventh bar. The tempo is
// near its peak there, so it's much the same on each side.
static inline void parade_play(ParadeMinute *minute, uint64_t seed, bool has_break) {
  static const char bass[] = "90000060800090409000006000709000";
  static const char snare[] = "51151151115171115115711151117131";

  for (int i = 0; i < 2 * parade_minute_frames; i++) {
    minute->samples[i] = i < 2 * parade_silence_start ? (int16_t)(400 * parade_noise(&seed)) : 0;
  }

  double usual_bpm = 110 + 12 * parade_noise(&seed);
  minute->beat_count = 0;
  double now = 0.5;
  for (int note = 0; now * parade_rate < parade_crowd_start; note++) {
    if (note % 4 == 0) minute->beats[minute->beat_count++] = (int64_t)(now * parade_rate);
    int at = (int)((now + 0.007 * parade_noise(&seed)) * parade_rate);
    if (!has_break || note / 16 != 6) {
      parade_strike(minute, at, (bass[note % 32] - '0') / 9.0, (snare[note % 32] - '0') / 9.0, &seed);
    }
    now += 15 / (usual_bpm + 6 * sin(now / 7));
  }

  for (int clap = 0; clap < 25; clap++) {
    int at = parade_crowd_start + (int)((4 + 3.5 * parade_noise(&seed)) * parade_rate);
    parade_strike(minute, at, 0, 0.4 + 0.3 * parade_noise(&seed), &seed);
  }
}
