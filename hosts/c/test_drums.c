// Plays drum lines at every whole tempo, or with many draws of the noise, and checks the beats that
// come back against the band's own. Its argument names one group of checks.

#include "brassbeat.h"
#include "parade.h"

#include <stdio.h>
#include <string.h>

enum { most_frames = 48000 * 240, most_beats = 1024, slowest_band = 86, fastest_band = 139 };

// Each character is a sixteenth, and a digit is the stroke's strength in ninths.
typedef struct { const char *bass, *snare, *cymbal; double cymbal_peak; } Line;

static const char street_bass[] = "9.....8...8.....9.....8.....9.7.", street_snare[] = "7227227272272272";
static const Line plain = {"9.......8.......9.....8.....9...", street_snare, ".", 0};
static const Line street_beat = {street_bass, street_snare, "..9.", 7000};
static const Line even_eighths = {street_bass, "4.4.9.4.", ".", 0};
static const Line late_bell = {street_bass, street_snare, ".9..", 7000};

// The one recording, which is mono. Its beats are evenly spaced from its first second on.
static struct {
  int rate, beats;
  double bpm, slop;
  uint64_t seed;
  int64_t frames;
  float wave[most_frames];
  int16_t samples[most_frames];
} take;

static double time_of(double beat) { return 1 + beat * 60 / take.bpm; }

static void begin(int rate, double bpm, double slop, uint64_t seed) {
  memset(take.wave, 0, (size_t)take.frames * sizeof *take.wave);
  take.rate = rate, take.bpm = bpm, take.slop = slop, take.seed = seed, take.beats = 0;
}

// A drum with no pitch is white noise.
static void strike(const char *part, int note, double peak, double decay, double hertz) {
  char ninths = part[(size_t)note % strlen(part)];
  if (ninths == '.') return;

  double time = time_of(take.beats + note / 4.0) + take.slop * parade_noise(&take.seed);
  double level = peak * (ninths - '0') / 9, fade = exp(-1 / (decay * take.rate));
  float *wave = take.wave + llround(time * take.rate);
  for (int i = 0; i < 6 * decay * take.rate; i++, level *= fade) {
    wave[i] += (float)(level * (hertz > 0 ? sin(2 * M_PI * hertz * i / take.rate) : parade_noise(&take.seed)));
  }
}

static void play(Line line, int beats, double share) {
  for (int note = 0; note < 4 * beats; note++) {
    strike(line.bass, note, 9000 * share, 0.07, 62);
    strike(line.snare, note, 7000 * share, 0.03, 0);
    strike(line.cymbal, note, line.cymbal_peak * share, 0.1, 0);
  }
  take.beats += beats;
}

static void finish(void) {
  take.frames = llround((time_of(take.beats) + 1) * take.rate);
  for (int64_t i = 0; i < take.frames; i++) {
    take.samples[i] = (int16_t)fmax(fmin(take.wave[i] + 400 * parade_noise(&take.seed), 32767), -32768);
  }
}

// A beat is wrong if it's over 35 ms from the band's or has another's number, and a gap is if it's
// over 10% from the band's.
typedef struct { int64_t positions[most_beats]; int beats, stretches, wrong_beats, wrong_gaps, unnumbered; } Found;

// Looks at the first so many frames, with a mark on beat 8 if it's asked to.
static Found find(int64_t frames, int slowest, int fastest, bool has_mark) {
  brassbeat_Settings settings = {.sample_rate = take.rate, .channels = 1, .slowest_bpm = slowest, .fastest_bpm = fastest};
  int64_t mark = llround(time_of(8) * take.rate), numbers[most_beats];
  brassbeat_TrackOrProblem track = brassbeat_find_marked_beats(
      (brassbeat_I16Slice){take.samples, (size_t)frames}, &settings, (brassbeat_IntSlice){&mark, has_mark}, 4);
  if (track.kind != brassbeat_TrackOrProblem_ok || brassbeat_beat_count(&track.ok) > most_beats) abort();

  // The street comes first and last, so every second stretch is tracked.
  Found found = {.beats = (int)brassbeat_beat_count(&track.ok), .stretches = (int)brassbeat_stretch_count(&track.ok) / 2};
  float confidences[most_beats];
  brassbeat_fill_beats(&track.ok, (brassbeat_MutableIntSlice){found.positions, most_beats},
                       (brassbeat_MutableF32Slice){confidences, most_beats});
  brassbeat_fill_numbers(&track.ok, (brassbeat_MutableIntSlice){numbers, most_beats});
  brassbeat_drop_Track(&track.ok);

  for (int i = 0; i < found.beats; i++) {
    double time = (double)found.positions[i] / take.rate;
    long beat = lround((time - 1) * take.bpm / 60);
    bool is_true = beat >= 0 && beat < take.beats && fabs(time - time_of((double)beat)) <= 0.035;
    found.wrong_beats += !is_true || (numbers[i] != 0 && numbers[i] != beat % 4 + 1);
    found.unnumbered += numbers[i] == 0;
    if (i > 0) found.wrong_gaps += fabs((time - (double)found.positions[i - 1] / take.rate) * take.bpm / 60 - 1) > 0.1;
  }
  return found;
}

static Found find_all(bool has_mark) { return find(take.frames, 85, 140, has_mark); }

static int failures;

static void expect(bool holds, const char *what) {
  if (!holds) fprintf(stderr, "%s failed at %.0f a minute\n", what, take.bpm);
  failures += !holds;
}

static void test_tempos(Line line) {
  for (int bpm = slowest_band; bpm <= fastest_band; bpm++) {
    for (int slop_ms = 0; slop_ms <= 7; slop_ms += 7) {
      begin(48000, bpm, slop_ms / 1000.0, (uint64_t)bpm);
      play(line, 96, 1);
      finish();
      Found heard = find_all(false), marked = find_all(true);
      expect(heard.stretches == 1 && heard.beats >= 80 && heard.wrong_gaps == 0, "the tempo");
      expect(marked.stretches == 1 && marked.beats >= 80 && marked.wrong_beats + marked.unnumbered == 0, "the count");
    }
  }
}

static Found with_other_bass(const char *bass, int each_side, int beats, int bpm, bool has_mark) {
  begin(48000, bpm, 0, (uint64_t)bpm);
  play(plain, each_side, 1);
  play((Line){bass, plain.snare, ".", 0}, beats, 1);
  play(plain, each_side, 1);
  finish();
  return find_all(has_mark);
}

static void test_leans(void) {
  for (int bpm = slowest_band; bpm <= fastest_band; bpm++) {
    Found found = with_other_bass("9..", 48, 16, bpm, true);
    expect(found.beats >= 84 && found.wrong_beats == 0, "bass in threes");
    found = with_other_bass("..9.", 96, 16, bpm, false);
    expect(found.stretches == 1 && found.beats >= 200 && found.wrong_beats == 0, "a lean on the \"and\"");
    found = with_other_bass("...9", 96, 12, bpm, false);
    expect(found.beats >= 180 && found.wrong_beats == 0, "a lean on a sixteenth");
  }
}

static void test_noise(void) {
  const Line sparse = {"9.......8.......", street_snare, ".", 0};
  for (uint64_t seed = 1; seed <= 20; seed++) {
    begin(48000, 100, 0, seed);
    play(sparse, 128, 0.02);
    play(sparse, 256, 1);
    finish();
    int64_t cut = 3729600;
    Found whole = find_all(false), alone = find(cut, 85, 140, false);
    int distant = 0;
    while (distant < whole.beats && whole.positions[distant] < cut) distant++;
    expect(distant >= alone.beats - 16 && whole.wrong_beats == 0, "a distant band");
  }

  for (uint64_t seed = 1; seed <= 200; seed++) {
    begin(8000, 136, 0.008, seed);
    play((Line){"4.5.4...4.2.4.1.", street_snare, "...8", 18000}, 48, 1);
    finish();
    Found found = find_all(false);
    expect(found.beats >= 40 && found.wrong_beats == 0, "a bass under a loud bell");
  }
}

int main(int argc, char **argv) {
  if (argc != 2) return 2;
  else if (!strcmp(argv[1], "street_beat")) test_tempos(street_beat);
  else if (!strcmp(argv[1], "even_eighths")) test_tempos(even_eighths);
  else if (!strcmp(argv[1], "late_bell")) test_tempos(late_bell);
  else if (!strcmp(argv[1], "leans")) test_leans();
  else if (!strcmp(argv[1], "noise")) test_noise();
  else return 2;
  return failures > 0;
}
