// The recording as the editor passes it, and what counts as silence in it.

// The high band begins at 2 kHz, and a lower rate would leave it next to nothing.
export const min_sample_rate = 8000
export const max_sample_rate = 768_000

pub type SampleRate = Int where min_sample_rate <= it <= max_sample_rate
pub type Channels = Int where it >= 1

// A frame is one sample from each channel, and every position in the library counts frames.
pub data Sound { samples: [i16], rate: SampleRate, channels: Channels }

// A thousandth of full scale, or -60 dB.
pub const silence_level = 32

pub fn Sound.frames(self) -> Size { @samples.size / @channels }

// Whether some channel varies more than a wave of -60 dB does, within a fiftieth of a second of
// `position`. A steady level makes no sound, however far it is from zero.
pub spec fn has_sound_near(samples: [i16], rate: Int, channels: Int, position: Int) -> Bool {
  from = max(position - rate / 50, 0)
  to = min(position + rate / 50 + 1, samples.size / channels)
  any channel in 0..channels {
    any crest in from..to {
      any trough in from..to {
        Int(samples[crest * channels + channel]) - samples[trough * channels + channel] > 64
      }
    }
  }
}

pub proof fn steady_level_is_silent(samples: [i16], rate: Int, channels: Int, level: Int) {
  require channels >= 1, samples.all(sample => level - 32 <= sample <= level + 32)
  claim every position: Int { not has_sound_near(samples, rate, channels, position) }
}

// Whether `position` is in the recording, and any channel varies beyond silence within 20 ms of it.
// The margin lets a beat sit just ahead of a drum's attack.
pub fn Sound.is_audible_at(self, position: Int) -> Bool {
  claim result
    == (0 <= position < @frames() and has_sound_near(@samples, @rate, @channels, position))

  if not 0 <= position < @frames() { return false }

  reach = @rate / 50
  from = max(position - reach, 0)
  to = min(position + reach + 1, @frames())
  for channel in 0..@channels {
    if @peak_to_peak(channel, from, to) > 2 * silence_level { return true }
  }

  false
}

// From a channel's lowest sample in these frames to its highest.
fn Sound.peak_to_peak(self, channel: Size, from: Size, to: Size) -> Int {
  proved require channel < @channels and from < to <= @frames()
  claim any crest in from..to {
    any trough in from..to { result == @at(crest, channel) - @at(trough, channel) }
  }

  claim every crest in from..to {
    every trough in from..to { result >= @at(crest, channel) - @at(trough, channel) }
  }

  var crest = from, trough = from
  for frame in from..to {
    invariant from <= crest < to and from <= trough < to
    invariant every earlier in from..frame {
      @at(trough, channel) <= @at(earlier, channel) <= @at(crest, channel)
    }

    if @at(frame, channel) > @at(crest, channel) { crest = frame }
    if @at(frame, channel) < @at(trough, channel) { trough = frame }
  }

  @at(crest, channel) - @at(trough, channel)
}

fn Sound.at(self, frame: Size, channel: Size) -> Int {
  proved require channel < @channels and frame < @frames()

  @samples[frame * @channels + channel]
}
