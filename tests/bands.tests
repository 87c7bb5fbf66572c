// The drum lines and takes that several files of tests play. src/band.tests and src/drums.tests
// make the sound.

import ../src/band { Swing, Take }
import ../src/drums { Drums }

// This is followed on its beats with no marks.
pub const plain = Drums { cymbal: "." }

// With no marks, this is followed on the "and".
pub const street_beat = Drums { bass: "9.....8...8.....9.....8.....9.7." }

// The street beat's bass, with only eighths over it.
pub const even_eighths = Drums { ..street_beat, snare: "4.4.9.4.", cymbal: "." }

// The street beat, with its cymbal on the sixteenth after each beat.
pub const late_bell = Drums { ..street_beat, cymbal: ".9.." }

// In three, with eighths on the snare.
pub const waltz = Drums { bass: "9...........", snare: "7.3.", cymbal: "." }

// A second of street, and then 96 beats at 100 a minute.
pub fn played(line: Drums) -> Take {
  var recording = drums.start(48_000)
  line.play(edit recording, 96)
  recording
}

// A second of street, and then 48 beats at 100 a minute, a break and 48 more. The band's beats are
// counted on through the break.
pub fn with_break(line: Drums, pause: F64 = 2.4, back_bpm: F64 = 100.0) -> Take {
  var recording = drums.start(48_000)
  line.play(edit recording, 48)
  rests = (pause / 0.6).round().to_int() else panic("a pause is finite")
  recording.beats.append(List.filled_by(rests, beat => recording.now + 0.6 * F64(beat)))
  recording.wait(pause)
  line.play(edit recording, 48, back_bpm)
  recording
}

// Many walls at once, which blur each stroke into a tail.
pub fn add_narrow_street(edit recording: Take) {
  for delay in [0.023, 0.037, 0.061, 0.097, 0.151] { recording.add_echo(delay, 0.35) }
  recording.add_street_noise(0.05)
}

// ---- What tests draw ----

pub type Rate = Int where it == 8000 or it == 11_025 or it == 22_050
pub type DrumTempo = Int where 88 <= it <= 136
pub type Bar = Int where 0 <= it <= 20
pub type TapMs = Int where -30 <= it <= 30

// From straight to triplets.
pub type SwingPercent = Int where 50 <= it <= 67

pub type Swung = eighths(SwingPercent) | sixteenths(SwingPercent)

pub fn Swung.swing(self) -> Swing {
  match self {
    :eighths(percent) => Swing { eighths: F64(percent) / 100.0 }
    :sixteenths(percent) => Swing { sixteenths: F64(percent) / 100.0 }
  }
}

pub table Snare | part: Str {
  street        | "7227227272272272"
  eighths       | "4.4.9.4."
  sixteenths    | "3333933333339333"
}

pub table Bell | part: Str {
  silent       | "."
  late         | ".9.."
  halfway      | "..9."
  early        | "...9"
}

// Two bars of bass that strike each one, and any of the other eighths.
pub fn syncopated(strokes: [Bool; 16]) -> Text {
  List
    .filled_by(16, at => if at % 8 == 0 { "9." } else if strokes[at] { "8." } else { ".." })
    .join("")
}
