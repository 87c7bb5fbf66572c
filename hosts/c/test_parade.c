// Runs the library on as many minutes of the parade as its argument says, and checks what comes back
// against the rules and against where the beats really are.

#undef NDEBUG
#include "brassbeat.h"
#include "parade.h"

#include <assert.h>
#include <stdio.h>
#include <string.h>
#include <time.h>

enum { slowest_bpm = 85, fastest_bpm = 140, loop_beats = 16 };

typedef struct { int16_t *samples; int64_t frames; int64_t *beats; size_t beat_count; } Parade;

typedef struct {
  int64_t *positions;
  float *confidences;
  size_t beat_count;
  brassbeat_Stretch *stretches;
  size_t stretch_count;
  brassbeat_Loop *loops;
  size_t loop_count;
} Found;

// An editor needn't clear its arrays, so these are full of rubbish.
static void *dirty(size_t count, size_t size) {
  void *items = malloc(count * size);
  assert(items);
  return memset(items, 0xa5, count * size);
}

// Whether the items `from` up to `to` of a dirty array are as they were.
static bool is_still_dirty(const void *items, size_t from, size_t to, size_t size) {
  const unsigned char *bytes = items;
  for (size_t i = from * size; i < to * size; i++) {
    if (bytes[i] != 0xa5) return false;
  }
  return true;
}

static Parade record(size_t minutes) {
  static ParadeMinute minute;
  Parade parade = {dirty(minutes, sizeof minute.samples), 0, dirty(minutes, sizeof minute.beats), 0};
  for (size_t seed = 1; seed <= minutes; seed++) {
    parade_play(&minute, seed);
    memcpy(parade.samples + 2 * parade.frames, minute.samples, sizeof minute.samples);
    for (int i = 0; i < minute.beat_count; i++) {
      parade.beats[parade.beat_count++] = parade.frames + minute.beats[i];
    }
    parade.frames += parade_minute_frames;
  }
  return parade;
}

static size_t count_of(brassbeat_IntOrProblem result) {
  assert(result.kind == brassbeat_IntOrProblem_ok);
  return (size_t)result.ok;
}

static Found analyze(const Parade *parade) {
  brassbeat_Settings settings = {
    .sample_rate = parade_rate, .channels = 2, .slowest_bpm = slowest_bpm, .fastest_bpm = fastest_bpm};
  brassbeat_TrackOrProblem result =
      brassbeat_find_beats((brassbeat_I16Slice){parade->samples, 2 * (size_t)parade->frames}, &settings);
  assert(result.kind == brassbeat_TrackOrProblem_ok);
  brassbeat_Track *track = &result.ok;

  size_t beats = (size_t)brassbeat_beat_count(track);
  size_t stretches = (size_t)brassbeat_stretch_count(track);
  assert(beats > 0);

  // Each array has room to spare, which the library has to leave alone.
  Found found = {
    .positions = dirty(beats + 1, sizeof(int64_t)),
    .confidences = dirty(beats + 1, sizeof(float)),
    .stretches = dirty(stretches + 1, sizeof(brassbeat_Stretch)),
    .loops = dirty(beats, sizeof(brassbeat_Loop)),
  };

  brassbeat_MutableF32Slice confidences = {found.confidences, beats};
  brassbeat_IntOrProblem refused =
      brassbeat_fill_beats(track, (brassbeat_MutableIntSlice){found.positions, beats - 1}, confidences);
  assert(refused.kind == brassbeat_IntOrProblem_failed);
  assert(refused.failed == brassbeat_Problem_array_too_small);
  assert(is_still_dirty(found.positions, 0, beats, sizeof(int64_t)));
  assert(is_still_dirty(found.confidences, 0, beats, sizeof(float)));

  found.beat_count =
      count_of(brassbeat_fill_beats(track, (brassbeat_MutableIntSlice){found.positions, beats}, confidences));
  found.stretch_count =
      count_of(brassbeat_fill_stretches(track, (brassbeat_MutableStretchSlice){found.stretches, stretches}));
  found.loop_count =
      count_of(brassbeat_suggest_loops(track, loop_beats, 15, (brassbeat_MutableLoopSlice){found.loops, beats}));

  // Those had just enough room, and these are offered the spare item too.
  assert(count_of(brassbeat_fill_beats(track, (brassbeat_MutableIntSlice){found.positions, beats + 1},
                                       (brassbeat_MutableF32Slice){found.confidences, beats + 1})) == beats);
  assert(count_of(brassbeat_fill_stretches(
             track, (brassbeat_MutableStretchSlice){found.stretches, stretches + 1})) == stretches);
  assert(is_still_dirty(found.positions, beats, beats + 1, sizeof(int64_t)));
  assert(is_still_dirty(found.confidences, beats, beats + 1, sizeof(float)));
  assert(is_still_dirty(found.stretches, stretches, stretches + 1, sizeof(brassbeat_Stretch)));
  assert(is_still_dirty(found.loops, found.loop_count, beats, sizeof(brassbeat_Loop)));
  brassbeat_drop_Track(track);
  return found;
}

static void check_stretches(const Parade *parade, const Found *found) {
  int64_t covered = 0;
  size_t beat = 0;
  for (size_t i = 0; i < found->stretch_count; i++) {
    brassbeat_Stretch stretch = found->stretches[i];
    assert(stretch.start == covered && stretch.end > covered);
    covered = stretch.end;
    if (!stretch.is_tracked) continue;

    assert(found->positions[beat] == stretch.start);
    for (beat++; beat < found->beat_count && found->positions[beat] < stretch.end; beat++) {
      int64_t gap = found->positions[beat] - found->positions[beat - 1];
      assert(gap * slowest_bpm <= 60 * parade_rate && 60 * parade_rate <= gap * fastest_bpm);
    }
    assert(found->positions[beat - 1] == stretch.end - 1);
  }
  assert(covered == parade->frames && beat == found->beat_count);
}

// Returns how many beats are within 25 ms of a real one.
static size_t check_beats(const Parade *parade, const Found *found) {
  size_t right = 0, real = 0;
  for (size_t i = 0; i < found->beat_count; i++) {
    int64_t position = found->positions[i];
    assert(i == 0 || position > found->positions[i - 1]);

    // A beat may sit up to 20 ms ahead of a sound, and the next minute begins with one.
    int64_t in_minute = position % parade_minute_frames;
    assert(in_minute < parade_silence_start || in_minute >= parade_minute_frames - parade_rate / 50);
    assert(found->confidences[i] >= 0 && found->confidences[i] <= 1);
    while (real + 1 < parade->beat_count && parade->beats[real] < position - parade_rate / 40) real++;
    right += llabs(parade->beats[real] - position) <= parade_rate / 40;
  }
  return right;
}

static void check_loops(const Found *found) {
  for (size_t i = 0; i < found->loop_count; i++) {
    brassbeat_Loop loop = found->loops[i];
    assert(loop.first_beat >= 0 && (size_t)loop.first_beat + loop_beats < found->beat_count);
    assert(loop.start == found->positions[loop.first_beat]);
    assert(loop.end == found->positions[loop.first_beat + loop_beats]);
    assert(fmaxf(loop.start_bpm, loop.end_bpm) / fminf(loop.start_bpm, loop.end_bpm) < 1.01501);
    for (size_t j = 0; j < found->stretch_count; j++) {
      brassbeat_Stretch stretch = found->stretches[j];
      assert(stretch.is_tracked || stretch.end <= loop.start || loop.end < stretch.start);
    }
  }
}

int main(int argc, char **argv) {
  assert(argc == 2);
  size_t minutes = strtoul(argv[1], NULL, 10);
  Parade parade = record(minutes);

  clock_t began = clock();
  Found found = analyze(&parade);
  double seconds = (double)(clock() - began) / CLOCKS_PER_SEC;

  check_stretches(&parade, &found);
  check_loops(&found);
  size_t right = check_beats(&parade, &found);
  printf("%zu minutes in %.1f s: %zu of %zu beats found, %zu false, %zu stretches, %zu loops\n", minutes,
         seconds, right, parade.beat_count, found.beat_count - right, found.stretch_count, found.loop_count);
  fflush(stdout);

  assert(right * 10 >= parade.beat_count * 9);
  assert(right * 1000 >= found.beat_count * 999);
  assert(found.stretch_count == 2 * minutes + 1);
  assert(found.loop_count >= minutes);

  free(parade.samples);
  free(parade.beats);
  free(found.positions);
  free(found.confidences);
  free(found.stretches);
  free(found.loops);
}
