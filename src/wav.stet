// Plays a soundtrack into a WAV file, in mono and with 16 bits to a sample.
import math { tau }
import ./soundtrack { Soundtrack }
import ./timeline { Tone }

const samples_per_second = 22_050

// The loudest sample is about 1.1 times the volume, so these are far from clipping.
const melody_volume = 14_000.0
const count_volume = 4_000.0

// A tone rises from silence and falls back within its own time, so it doesn't click, and stands
// apart from the next. These are in seconds.
const attack = 0.02
const release = 0.04

// A held tone settles to this share of its volume, which is still louder than a count.
const sustain = 0.6
const settling_time = 0.5

pub fn record(track: Soundtrack) -> List<u8> {
  data_size = 2 * samples_before(track.length)
  var file = header(data_size)
  data_start = file.size
  file.grow_by(data_size, 0)
  for tone in track.melody { play(tone, melody_volume, edit file[data_start..]) }
  for tone in track.counts { play(tone, count_volume, edit file[data_start..]) }
  file
}

fn header(data_size: Int) -> List<u8> {
  var bytes = copy "RIFF".bytes
  bytes.put_le32(u32(36 + data_size))  // the size of all that follows
  bytes.extend("WAVEfmt ")
  bytes.put_le32(16)  // the size of the next six fields
  bytes.put_le16(1)   // uncompressed
  bytes.put_le16(1)   // one channel
  bytes.put_le32(samples_per_second)
  bytes.put_le32(2 * samples_per_second)  // bytes a second
  bytes.put_le16(2)                       // bytes a sample
  bytes.put_le16(16)                      // bits a sample
  bytes.extend("data")
  bytes.put_le32(u32(data_size))
  bytes
}

fn samples_before(ms: Int) -> Int { (ms * samples_per_second).ceil_div(1000) }

fn play(tone: Tone, volume: F64, edit samples: [u8]) {
  first = samples_before(tone.start)
  end = samples_before(tone.end)
  hertz = tone.pitch.hertz()
  for at in first..end {
    played = seconds(at - first)
    level = volume * envelope(played, left: seconds(end - at)) * timbre(tau * hertz * played)
    sample = level.round().to_int(-32_767, 32_767) else panic("the volumes leave room to spare")
    samples.store_le16(2 * at, u16.wrap(sample))
  }
}

fn seconds(samples: Int) -> F64 { F64(samples) / F64(samples_per_second) }

fn envelope(played: F64, left: F64) -> F64 {
  held = sustain + (1.0 - sustain) * (-played / settling_time).exp()
  held * min(min(played / attack, left / release), 1.0)
}

// A flute-like tone. Its two faint overtones carry a low note through a small loudspeaker.
fn timbre(angle: F64) -> F64 {
  angle.sin() + 0.2 * (2.0 * angle).sin() + 0.05 * (3.0 * angle).sin()
}
