// A synthetic band and street for the tests, which knows where its beats really are.

import math { tau }
import random
import ./sound { SampleRate, Sound }

// Each character is a sixteenth note, and a digit is how hard it's played.
pub table Groove | bass: Str                          | snare: Str                         | horns: Str {
  march          | "9...7..."                         | "....8..."                         | "."
  tresillo       | "9..8..8."                         | "2.2.8.2."                         | "...5..5."
  second_line    | "9..6..7.8...9.5.9..6..7...7.9..." | "62262262226272226226622262228232" | "..6...6....6..6."
  bass_alone     | "9...8..69...8..."                 | "."                                | "."
  snare_alone    | "."                                | "8.3.8.338.3.8..3"                 | "."
}

// `eighths` is the share of a beat that its first eighth takes, and `sixteenths` is the share of an
// eighth that its first sixteenth takes. So a half is straight, and two thirds swings in triplets.
pub data Swing { eighths: F64 = 0.5, sixteenths: F64 = 0.5 }

// The share of a beat that this sixteenth takes.
pub fn Swing.length(self, note: Int) -> F64 {
  eighth = if note % 4 < 2 { @eighths } else { 1.0 - @eighths }
  eighth * if note % 2 == 0 { @sixteenths } else { 1.0 - @sixteenths }
}

// `now` and `beats` are in seconds.
pub data Take { rate: SampleRate, rng: random.Rng, wave: List<F64>, now: F64, beats: List<F64> }

pub fn Take.new(seed: Int = 1, rate: SampleRate = 8000) -> Take {
  Take { rate, rng: random.new(seed), wave: [], now: 0.0, beats: [] }
}

// Plays while the tempo slides from one value to the other. Each note is up to 8 ms early or late,
// and up to a fifth softer than written. `variety` is the chance that a player departs from a note.
pub fn Take.play(
  edit self,
  groove: Groove,
  beats: Int,
  from_bpm: F64,
  to_bpm: F64,
  swing: Swing = Swing {},
  variety: F64 = 0.0,
) {
  bass = @varied(groove.bass, 4 * beats, variety)
  snare = @varied(groove.snare, 4 * beats, variety)
  horns = @varied(groove.horns, 4 * beats, variety)
  for note in 0..4 * beats {
    if note % 4 == 0 { @beats.push(@now) }
    if @stroke(bass, note) is some((time, force)) { @bass_drum(time, force) }
    if @stroke(snare, note) is some((time, force)) { @snare(time, force) }
    if @stroke(horns, note) is some((time, force)) { @horn(time, force) }
    bpm = from_bpm + (to_bpm - from_bpm) * F64(note) / F64(4 * beats)
    @wait(60.0 * swing.length(note) / bpm)
  }
}

// Claps, thumps and shouts at random times, as loud as the band.
pub fn Take.mill_about(edit self, seconds: F64, per_second: F64) {
  for _ in 0..whole(seconds * per_second) {
    time = @now + seconds * @rng.float()
    force = 0.2 + 0.7 * @rng.float()
    match @rng.below(3) {
      0 => @bass_drum(time, force)
      1 => @snare(time, force)
      else => @horn(time, force)
    }
  }

  @wait(seconds)
}

pub fn Take.wait(edit self, seconds: F64) {
  @now += seconds
  @wave.grow_to(whole(@now * F64(@rate)), 0.0)
}

// Lays hiss and the rumble of wind over all that's been played. The hardest drum stroke is near 1.
pub fn Take.add_street_noise(edit self, level: F64) {
  var rumble = 0.0
  for i in 0..@wave.size {
    rumble = 0.97 * rumble + 0.25 * (2.0 * @rng.float() - 1.0)
    @wave[i] += level * (rumble + 2.0 * @rng.float() - 1.0)
  }
}

// Lays a steady sawtooth over all that's been played, like an idling engine, a generator or a held
// brassy note. It's a pure tone if it has no `edge`.
pub fn Take.add_drone(edit self, hertz: F64, level: F64, edge: F64 = 1.0) {
  for i in 0..@wave.size {
    cycle = (hertz * F64(i) / F64(@rate)).floor_mod(1.0)
    @wave[i] += level * (edge * (1.0 - 2.0 * cycle) + (1.0 - edge) * (tau * cycle).sin())
  }
}

// Bounces all that's been played between two buildings. Each return comes `seconds` after the one
// before, and is `strength` times as strong.
pub fn Take.add_echo(edit self, seconds: F64, strength: F64) {
  delay = whole(seconds * F64(@rate))
  for i in delay..@wave.size { @wave[i] += strength * @wave[i - delay] }
}

// Too much gain clips, as a phone does next to a bass drum.
pub fn Take.samples(self, gain: F64 = 0.3) -> List<i16> {
  @wave.map(level => i16((level * gain * 32768.0).to_int_clamped(-32768, 32767)))
}

pub fn mono(samples: [i16], rate: SampleRate = 8000) -> Sound {
  Sound { samples, rate, channels: 1 }
}

// Which of the band's beats, counted from 0, is less than `within` seconds from this frame.
pub fn Take.beat_at(self, frame: Int, within: F64 = on_time) -> Int? {
  @beats.find_where(beat => (beat - F64(frame) / F64(@rate)).abs() < within)
}

// How many seconds a beat may be out, unless a test says otherwise.
pub const on_time = 0.025

// The frame that's `late` seconds after this beat of the band's.
pub fn Take.frame_of(self, beat: Int, late: F64 = 0.0) -> Int {
  whole((@beats[beat] + late) * F64(@rate))
}

pub fn Take.bass_drum(edit self, time: F64, force: F64) {
  for i in 0..@rate / 4 {
    t = F64(i) / F64(@rate)
    @mix(time, i, force * (-t / 0.06).exp() * (tau * (70.0 - 40.0 * t) * t).sin())
  }
}

pub fn Take.snare(edit self, time: F64, force: F64) {
  for i in 0..@rate / 8 {
    t = F64(i) / F64(@rate)
    rattle = 2.0 * @rng.float() - 1.0
    @mix(time, i, force * (-t / 0.025).exp() * (0.7 * rattle + 0.3 * (tau * 220.0 * t).sin()))
  }
}

// A sawtooth, from a sousaphone's range up to a trumpet's, that takes 20 ms to speak.
fn Take.horn(edit self, time: F64, force: F64) {
  pitch = 58.0 * (F64(@rng.below(40)) / 12.0).exp2()
  for i in 0..@rate / 5 {
    t = F64(i) / F64(@rate)
    swell = min(min(t / 0.02, (0.2 - t) / 0.05), 1.0)
    @mix(time, i, force * swell * ((pitch * t).floor_mod(1.0) - 0.5))
  }
}

// Writes out a part as it's played this time. In place of a note that they depart from, a player
// takes any of the part's notes or rests, so it stays as busy but no two bars need be alike.
fn Take.varied(edit self, part: Str, notes: Int, variety: F64) -> Text {
  if variety == 0.0 { return part }

  var played = ""
  for note in 0..notes {
    played.push(part[if @rng.float() < variety { @rng.below(part.size) } else { note % part.size }])
  }

  played
}

// When and how hard a part plays this note, if it does.
fn Take.stroke(edit self, part: Str, note: Int) -> (F64, F64)? {
  written = try part[note % part.size].to_digit(10)
  time = max(@now + 0.016 * (@rng.float() - 0.5), 0.0)
  (time, F64(written) / 9.0 * (1.0 - 0.2 * @rng.float()))
}

fn Take.mix(edit self, time: F64, offset: Int, level: F64) {
  at = whole(time * F64(@rate)) + offset
  @wave.grow_to(at + 1, 0.0)
  @wave[at] += level
}

fn whole(x: F64) -> Int { x.round().to_int() else panic("a take has a finite length") }
