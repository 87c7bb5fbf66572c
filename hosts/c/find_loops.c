// A small caller. It reads raw 16-bit samples from a file, and prints what the library finds.
// Given the beats in a bar, and then the frames of any marks, it cuts loops in bars and not in beats.
// With --carry, it fills up to that many beats into each break.

#include "brassbeat.h"

#include <errno.h>
#include <inttypes.h>
#include <stdio.h>
#include <stdlib.h>
#include <string.h>

enum { most_loops = 5, tolerance_per_mille = 15, usual_bar_beats = 4 };

static _Noreturn void die(const char *message) {
  fprintf(stderr, "find_loops: %s\n", message);
  exit(1);
}

static const char *problem_text(brassbeat_Problem problem) {
  switch (problem) {
    case brassbeat_Problem_bad_sample_rate: return "the sample rate must be from 8000 to 768000";
    case brassbeat_Problem_bad_channels: return "the samples don't divide into that many channels";
    case brassbeat_Problem_bad_tempo_range: return "the tempos must be a range within 20 to 600";
    case brassbeat_Problem_array_too_small: return "an array is too small";
    case brassbeat_Problem_bad_loop_length: return "a loop needs at least one beat, or one bar";
    case brassbeat_Problem_bad_tolerance: return "the tolerance must be from 0 to 1000";
    case brassbeat_Problem_bad_bar_length: return "a bar must have from 2 to 12 beats";
    case brassbeat_Problem_bad_marks: return "the marks must strictly increase, inside the recording";
    case brassbeat_Problem_bad_break_limit: return "the most beats in a break must be from 0 to 16";
    default: abort();
  }
}

static int64_t count_or_die(brassbeat_IntOrProblem result) {
  if (result.kind != brassbeat_IntOrProblem_ok) die(problem_text(result.failed));
  return result.ok;
}

static int64_t number(const char *text) {
  char *end;
  errno = 0;
  long long value = strtoll(text, &end, 10);
  if (errno || end == text || *end) die("each setting and mark must be a whole number");
  return value;
}

static void *allocate(size_t count, size_t size) {
  void *items = calloc(count ? count : 1, size);
  if (!items) die("out of memory");
  return items;
}

static int16_t *read_samples(const char *path, size_t *count) {
  FILE *file = fopen(path, "rb");
  if (!file || (getc(file) == EOF && ferror(file))) die("can't read the file");
  long bytes = fseek(file, 0, SEEK_END) == 0 ? ftell(file) : -1;
  if (bytes < 0) die("can't find the file's size");
  if (bytes % 2 != 0) die("the file ends partway through a sample");

  *count = (size_t)bytes / 2;
  int16_t *samples = allocate(*count, sizeof *samples);
  rewind(file);
  if (fread(samples, sizeof *samples, *count, file) != *count) die("can't read the file");
  fclose(file);
  return samples;
}

static void print_stretches(const brassbeat_Track *track, double rate) {
  size_t beats = (size_t)brassbeat_beat_count(track);
  int64_t *positions = allocate(beats, sizeof *positions);
  float *confidences = allocate(beats, sizeof *confidences);
  count_or_die(brassbeat_fill_beats(track, (brassbeat_MutableIntSlice){positions, beats},
                                    (brassbeat_MutableF32Slice){confidences, beats}));

  int64_t *numbers = allocate(beats, sizeof *numbers);
  count_or_die(brassbeat_fill_numbers(track, (brassbeat_MutableIntSlice){numbers, beats}));

  size_t count = (size_t)brassbeat_stretch_count(track);
  brassbeat_Stretch *stretches = allocate(count, sizeof *stretches);
  count_or_die(brassbeat_fill_stretches(track, (brassbeat_MutableStretchSlice){stretches, count}));

  size_t beat = 0;
  for (size_t i = 0; i < count; i++) {
    printf("%7.2f to %7.2f s  ", stretches[i].start / rate, stretches[i].end / rate);
    if (!stretches[i].is_tracked) {
      puts("uncertain");
      continue;
    }

    size_t first = beat;
    double total = 0;
    while (beat < beats && positions[beat] < stretches[i].end) total += confidences[beat++];
    printf("%zu beats, confidence %.2f", beat - first, total / (double)(beat - first));
    if (numbers[first] != 0) printf(", from beat %" PRId64 " of a bar", numbers[first]);
    putchar('\n');
  }

  free(positions);
  free(confidences);
  free(numbers);
  free(stretches);
}

static void print_marks(const brassbeat_Track *track, const int64_t *marks) {
  size_t count = (size_t)brassbeat_mark_count(track);
  int64_t *indexes = allocate(count, sizeof *indexes);
  count_or_die(brassbeat_fill_marks(track, (brassbeat_MutableIntSlice){indexes, count}));
  for (size_t i = 0; i < count; i++) {
    if (indexes[i] == brassbeat_unused_mark) {
      printf("mark: frame %" PRId64 " is unused\n", marks[i]);
    } else {
      printf("mark: frame %" PRId64 " is on beat %" PRId64 "\n", marks[i], indexes[i]);
    }
  }

  free(indexes);
}

int main(int argc, char **argv) {
  int64_t break_limit = 0;
  if (argc > 2 && strcmp(argv[1], "--carry") == 0) {
    break_limit = number(argv[2]);
    argc -= 2;
    argv += 2;
  }

  if (argc < 7) {
    fputs("usage: find_loops [--carry BEATS] FILE RATE CHANNELS SLOWEST_BPM FASTEST_BPM LOOP_BEATS\n"
          "       find_loops [--carry BEATS] FILE RATE CHANNELS SLOWEST_BPM FASTEST_BPM LOOP_BARS BAR_BEATS [MARK...]\n",
          stderr);
    return 2;
  }

  brassbeat_Settings settings = {
    .sample_rate = number(argv[2]),
    .channels = number(argv[3]),
    .slowest_bpm = number(argv[4]),
    .fastest_bpm = number(argv[5]),
  };
  int64_t loop_length = number(argv[6]);

  bool is_in_bars = argc > 7;
  int64_t beats_in_bar = is_in_bars ? number(argv[7]) : usual_bar_beats;
  size_t mark_count = is_in_bars ? (size_t)argc - 8 : 0;
  int64_t *marks = allocate(mark_count, sizeof *marks);
  for (size_t i = 0; i < mark_count; i++) marks[i] = number(argv[8 + i]);

  size_t size;
  int16_t *samples = read_samples(argv[1], &size);
  brassbeat_I16Slice recording = {samples, size};
  brassbeat_TrackOrProblem found = brassbeat_find_carried_beats(
      recording, &settings, (brassbeat_IntSlice){marks, mark_count}, beats_in_bar, break_limit);
  free(samples);
  if (found.kind != brassbeat_TrackOrProblem_ok) die(problem_text(found.failed));

  brassbeat_Loop loops[most_loops];
  brassbeat_MutableLoopSlice room = {loops, most_loops};
  int64_t count =
      count_or_die(is_in_bars ? brassbeat_suggest_bar_loops(&found.ok, loop_length, tolerance_per_mille, room)
                              : brassbeat_suggest_loops(&found.ok, loop_length, tolerance_per_mille, room));

  print_stretches(&found.ok, (double)settings.sample_rate);
  print_marks(&found.ok, marks);
  free(marks);
  for (int64_t i = 0; i < count; i++) {
    printf("loop: frames %" PRId64 " to %" PRId64 ", %.1f to %.1f bpm, confidence %.2f\n",
           loops[i].start, loops[i].end, loops[i].start_bpm, loops[i].end_bpm, loops[i].confidence);
  }

  brassbeat_drop_Track(&found.ok);
  if (fflush(stdout) != 0) die("can't write the output");
}
