// Runs the library on as many minutes of the parade as its argument says, and checks what comes back
// against the rules and against where the beats really are. It does so again with marks, and then
// does both with a break in each tune.

#undef NDEBUG
#include "brassbeat.h"
#include "parade.h"

#include <assert.h>
#include <stdio.h>
#include <string.h>
#include <time.h>

enum { slowest_bpm = 85, fastest_bpm = 140, loop_beats = 16, bar_beats = 4, minute_marks = 5, break_limit = 8 };

typedef struct { int16_t *samples; int64_t frames; int64_t *beats; size_t beat_count; bool has_breaks; } Parade;

typedef struct {
  int64_t *positions;
  float *confidences;
  size_t beat_count;
  brassbeat_Stretch *stretches;
  size_t stretch_count;
  brassbeat_Loop *loops;
  size_t loop_count;
} Found;

// An editor needn't clear its arrays, so these are full of rubbish.
static void *dirty(size_t count, size_t size) {
  void *items = malloc(count * size);
  assert(items);
  return memset(items, 0xa5, count * size);
}

// Whether the items `from` up to `to` of a dirty array are as they were.
static bool is_still_dirty(const void *items, size_t from, size_t to, size_t size) {
  const unsigned char *bytes = items;
  for (size_t i = from * size; i < to * size; i++) {
    if (bytes[i] != 0xa5) return false;
  }
  return true;
}

static Parade record(size_t minutes, bool has_breaks) {
  static ParadeMinute minute;
  Parade parade = {dirty(minutes, sizeof minute.samples), 0, dirty(minutes, sizeof minute.beats), 0, has_breaks};
  for (size_t seed = 1; seed <= minutes; seed++) {
    parade_play(&minute, seed, has_breaks);
    memcpy(parade.samples + 2 * parade.frames, minute.samples, sizeof minute.samples);
    for (int i = 0; i < minute.beat_count; i++) {
      parade.beats[parade.beat_count++] = parade.frames + minute.beats[i];
    }
    parade.frames += parade_minute_frames;
  }
  return parade;
}

static size_t count_of(brassbeat_IntOrProblem result) {
  assert(result.kind == brassbeat_IntOrProblem_ok);
  return (size_t)result.ok;
}

static const brassbeat_Settings settings = {
  .sample_rate = parade_rate, .channels = 2, .slowest_bpm = slowest_bpm, .fastest_bpm = fastest_bpm};

static brassbeat_I16Slice samples_of(const Parade *parade) {
  return (brassbeat_I16Slice){parade->samples, 2 * (size_t)parade->frames};
}

static Found read_track(const brassbeat_Track *track) {
  size_t beats = (size_t)brassbeat_beat_count(track);
  size_t stretches = (size_t)brassbeat_stretch_count(track);
  assert(beats > 0);

  // Each array has room to spare, which the library has to leave alone.
  Found found = {
    .positions = dirty(beats + 1, sizeof(int64_t)),
    .confidences = dirty(beats + 1, sizeof(float)),
    .stretches = dirty(stretches + 1, sizeof(brassbeat_Stretch)),
    .loops = dirty(beats, sizeof(brassbeat_Loop)),
  };

  brassbeat_MutableF32Slice confidences = {found.confidences, beats};
  brassbeat_IntOrProblem refused =
      brassbeat_fill_beats(track, (brassbeat_MutableIntSlice){found.positions, beats - 1}, confidences);
  assert(refused.kind == brassbeat_IntOrProblem_failed);
  assert(refused.failed == brassbeat_Problem_array_too_small);
  assert(is_still_dirty(found.positions, 0, beats, sizeof(int64_t)));
  assert(is_still_dirty(found.confidences, 0, beats, sizeof(float)));

  found.beat_count =
      count_of(brassbeat_fill_beats(track, (brassbeat_MutableIntSlice){found.positions, beats}, confidences));
  found.stretch_count =
      count_of(brassbeat_fill_stretches(track, (brassbeat_MutableStretchSlice){found.stretches, stretches}));
  found.loop_count =
      count_of(brassbeat_suggest_loops(track, loop_beats, 15, (brassbeat_MutableLoopSlice){found.loops, beats}));

  // Those had just enough room, and these are offered the spare item too.
  assert(count_of(brassbeat_fill_beats(track, (brassbeat_MutableIntSlice){found.positions, beats + 1},
                                       (brassbeat_MutableF32Slice){found.confidences, beats + 1})) == beats);
  assert(count_of(brassbeat_fill_stretches(
             track, (brassbeat_MutableStretchSlice){found.stretches, stretches + 1})) == stretches);
  assert(is_still_dirty(found.positions, beats, beats + 1, sizeof(int64_t)));
  assert(is_still_dirty(found.confidences, beats, beats + 1, sizeof(float)));
  assert(is_still_dirty(found.stretches, stretches, stretches + 1, sizeof(brassbeat_Stretch)));
  assert(is_still_dirty(found.loops, found.loop_count, beats, sizeof(brassbeat_Loop)));
  return found;
}

static void check_stretches(const Parade *parade, const Found *found) {
  int64_t covered = 0;
  size_t beat = 0;
  for (size_t i = 0; i < found->stretch_count; i++) {
    brassbeat_Stretch stretch = found->stretches[i];
    assert(stretch.start == covered && stretch.end > covered);
    covered = stretch.end;
    if (!stretch.is_tracked) continue;

    assert(found->positions[beat] == stretch.start);
    for (beat++; beat < found->beat_count && found->positions[beat] < stretch.end; beat++) {
      int64_t gap = found->positions[beat] - found->positions[beat - 1];
      assert(gap * slowest_bpm <= 60 * parade_rate && 60 * parade_rate <= gap * fastest_bpm);
    }
    assert(found->positions[beat - 1] == stretch.end - 1);
  }
  assert(covered == parade->frames && beat == found->beat_count);
}

// Returns how many beats are within 25 ms of a real one.
static size_t check_beats(const Parade *parade, const Found *found) {
  size_t right = 0, real = 0;
  for (size_t i = 0; i < found->beat_count; i++) {
    int64_t position = found->positions[i];
    assert(i == 0 || position > found->positions[i - 1]);

    // A beat may sit up to 20 ms ahead of a sound, and the next minute begins with one.
    int64_t in_minute = position % parade_minute_frames;
    assert(in_minute < parade_silence_start || in_minute >= parade_minute_frames - parade_rate / 50);
    assert(found->confidences[i] >= 0 && found->confidences[i] <= 1);
    while (real + 1 < parade->beat_count && parade->beats[real] < position - parade_rate / 40) real++;
    right += llabs(parade->beats[real] - position) <= parade_rate / 40;
  }
  return right;
}

static void check_loops(const Found *found) {
  for (size_t i = 0; i < found->loop_count; i++) {
    brassbeat_Loop loop = found->loops[i];
    assert(loop.first_beat >= 0 && (size_t)loop.first_beat + loop_beats < found->beat_count);
    assert(loop.start == found->positions[loop.first_beat]);
    assert(loop.end == found->positions[loop.first_beat + loop_beats]);
    assert(fmaxf(loop.start_bpm, loop.end_bpm) / fminf(loop.start_bpm, loop.end_bpm) < 1.01501);
    for (size_t j = 0; j < found->stretch_count; j++) {
      brassbeat_Stretch stretch = found->stretches[j];
      assert(stretch.is_tracked || stretch.end <= loop.start || loop.end < stretch.start);
    }
  }
}

// Expects the parade's beats in one stretch for each minute, and then frees what was found.
static void check_found(const Parade *parade, Found found, size_t minutes, double seconds) {
  check_stretches(parade, &found);
  check_loops(&found);
  size_t right = check_beats(parade, &found);
  printf("%zu minutes in %.1f s: %zu of %zu beats found, %zu false, %zu stretches, %zu loops\n", minutes,
         seconds, right, parade->beat_count, found.beat_count - right, found.stretch_count, found.loop_count);
  fflush(stdout);

  assert(right * 10 >= parade->beat_count * 9);
  assert(right * 1000 >= found.beat_count * 999);
  assert(found.stretch_count == 2 * minutes + 1);
  assert(found.loop_count >= minutes);

  free(found.positions);
  free(found.confidences);
  free(found.stretches);
  free(found.loops);
}

static double seconds_since(clock_t began) { return (double)(clock() - began) / CLOCKS_PER_SEC; }

static void test_unmarked(const Parade *parade, size_t minutes) {
  clock_t began = clock();
  brassbeat_TrackOrProblem track =
      parade->has_breaks
          ? brassbeat_find_carried_beats(samples_of(parade), &settings, (brassbeat_IntSlice){NULL, 0}, bar_beats, break_limit)
          : brassbeat_find_beats(samples_of(parade), &settings);
  assert(track.kind == brassbeat_TrackOrProblem_ok);
  Found found = read_track(&track.ok);
  check_found(parade, found, minutes, seconds_since(began));
  brassbeat_drop_Track(&track.ok);
}

// Takes each "and" for the beat, so that marks on those have to move every tune.
static void turn_beats_around(Parade *parade) {
  size_t count = 0;
  for (size_t i = 1; i < parade->beat_count; i++) {
    int64_t gap = parade->beats[i] - parade->beats[i - 1];
    if (gap < parade_rate) parade->beats[count++] = parade->beats[i - 1] + gap / 2;
  }
  parade->beat_count = count;
}

// Each minute has marks on four ones, which are 30 ms late, and then one in the crowd.
static int64_t *tap_along(const Parade *parade, size_t minutes) {
  int64_t *marks = dirty(minutes * minute_marks, sizeof *marks), *next = marks;
  const int64_t *tune = parade->beats;
  for (int64_t start = 0; start < parade->frames; start += parade_minute_frames) {
    while (*tune < start) tune++;
    for (int one = 1; one < minute_marks; one++) *next++ = tune[3 * bar_beats * one] + parade_rate * 3 / 100;
    *next++ = start + parade_crowd_start + 4 * parade_rate;
  }
  return marks;
}

// Replaces the loops that were found with loops of bars, and checks those and the marks.
static void check_bars(const brassbeat_Track *track, Found *found, const int64_t *marks, size_t mark_count) {
  size_t beats = found->beat_count;
  int64_t *numbers = dirty(beats + 1, sizeof *numbers), *indexes = dirty(mark_count + 1, sizeof *indexes);
  assert(count_of(brassbeat_fill_numbers(track, (brassbeat_MutableIntSlice){numbers, beats + 1})) == beats);
  assert(count_of(brassbeat_fill_marks(track, (brassbeat_MutableIntSlice){indexes, mark_count + 1})) == mark_count);
  assert(is_still_dirty(numbers, beats, beats + 1, sizeof *numbers));
  assert(is_still_dirty(indexes, mark_count, mark_count + 1, sizeof *indexes));

  for (size_t i = 0; i < mark_count; i++) {
    if (i % minute_marks == minute_marks - 1) {
      assert(indexes[i] == brassbeat_unused_mark);
    } else {
      assert(indexes[i] >= 0 && (size_t)indexes[i] < beats && numbers[indexes[i]] == 1);
      assert(llabs(found->positions[indexes[i]] - marks[i]) <= parade_rate * 6 / 100);
    }
  }

  found->loop_count = count_of(
      brassbeat_suggest_bar_loops(track, loop_beats / bar_beats, 15, (brassbeat_MutableLoopSlice){found->loops, beats}));
  for (size_t i = 0; i < found->loop_count; i++) {
    for (int beat = 0; beat <= loop_beats; beat++) {
      assert(numbers[found->loops[i].first_beat + beat] == beat % bar_beats + 1);
    }
  }

  free(numbers);
  free(indexes);
}

static void test_marked(const Parade *parade, size_t minutes) {
  int64_t *marks = tap_along(parade, minutes);
  size_t mark_count = minutes * minute_marks;
  brassbeat_IntSlice taps = {marks, mark_count};

  clock_t began = clock();
  brassbeat_TrackOrProblem track =
      parade->has_breaks ? brassbeat_find_carried_beats(samples_of(parade), &settings, taps, bar_beats, break_limit)
                         : brassbeat_find_marked_beats(samples_of(parade), &settings, taps, bar_beats);
  assert(track.kind == brassbeat_TrackOrProblem_ok);
  Found found = read_track(&track.ok);
  check_bars(&track.ok, &found, marks, mark_count);
  printf("With %zu marks, ", mark_count);
  check_found(parade, found, minutes, seconds_since(began));
  brassbeat_drop_Track(&track.ok);
  free(marks);
}

static void test_parade(size_t minutes, bool has_breaks) {
  Parade parade = record(minutes, has_breaks);
  test_unmarked(&parade, minutes);
  turn_beats_around(&parade);
  test_marked(&parade, minutes);

  free(parade.samples);
  free(parade.beats);
}

int main(int argc, char **argv) {
  assert(argc == 2);
  size_t minutes = strtoul(argv[1], NULL, 10);
  test_parade(minutes, false);
  puts("With a break in each tune:");
  test_parade(minutes, true);
}
