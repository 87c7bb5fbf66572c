// The recording as the editor passes it, and what counts as silence in it.

// The high band begins at 2 kHz, and a lower rate would leave it next to nothing.
export const min_sample_rate = 8000
export const max_sample_rate = 768_000

pub type SampleRate = Int where min_sample_rate <= it <= max_sample_rate
pub type Channels = Int where it >= 1

// A frame is one sample from each channel, and every position in the library counts frames.
pub data Sound { samples: [i16], rate: SampleRate, channels: Channels }

// A thousandth of full scale, or -60 dB.
pub const silence_level = 32

pub fn Sound.frames(self) -> Size { @samples.size / @channels }

// Whether some channel swings further than a wave of -60 dB does, within a fiftieth of a second of
// `position`. A steady level makes no sound, however far it is from zero.
pub spec fn has_sound_near(samples: [i16], rate: Int, channels: Int, position: Int) -> Bool {
  from = max(position - rate / 50, 0)
  to = min(position + rate / 50 + 1, samples.size / channels)
  any channel in 0..channels {
    any crest in from..to {
      any trough in from..to {
        Int(samples[crest * channels + channel]) - samples[trough * channels + channel] > 64
      }
    }
  }
}

// Whether `position` is in the recording, and any channel rises above silence within 20 ms of it.
// The margin lets a beat sit just ahead of a drum's attack.
pub fn Sound.is_audible_at(self, position: Int) -> Bool {
  claim if result { 0 <= position < @frames() }
  claim if result { has_sound_near(@samples, @rate, @channels, position) }
  claim if @samples.size % @channels == 0
      and 0 <= position < @frames()
      and has_sound_near(@samples, @rate, @channels, position) {
    result
  }

  if not 0 <= position < @frames() { return false }

  reach = @rate / 50
  from = max(position - reach, 0)
  to = min(position + reach + 1, @frames())
  @samples[from * @channels..to * @channels].any(sample => Int(sample).abs() > silence_level)
}
