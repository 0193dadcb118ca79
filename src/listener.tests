// Reads the program's WAV back, to find what a family would hear and when.

// Times are in milliseconds.
pub data Expected { hertz: F64, start: Int, end: Int, is_count: Bool = false }

// Expects these sounds, which are in order, and silence all around them.
pub fn expect_to_hear(wav: [u8], sounds: [Expected], length: Int) {
  samples = read_samples(wav)
  expect samples.size == sample_at(length)

  var silent_since = 0
  for sound in sounds {
    expect loudest(samples[sample_at(silent_since)..sample_at(sound.start)]) == 0
    expect_note(samples[sample_at(sound.start)..sample_at(sound.end)], sound)
    silent_since = sound.end
  }

  expect loudest(samples[sample_at(silent_since)..]) == 0
}

fn read_samples(wav: [u8]) -> List<Int> {
  expect wav.starts_with("RIFF") and wav.le32(4) == u32(wav.size - 8)
  expect wav[8..].starts_with("WAVEfmt ") and wav.le32(16) == 16
  expect wav.le16(20) == 1 and wav.le16(22) == 1 and wav.le32(24) == 22_050
  expect wav.le32(28) == 44_100 and wav.le16(32) == 2 and wav.le16(34) == 16
  expect wav[36..].starts_with("data") and wav.le32(40) == u32(wav.size - 44) and wav.size % 2 == 0
  List.filled_by((wav.size - 44) / 2, at => Int(i16.wrap(wav.load_le16(44 + 2 * at))))
}

fn sample_at(ms: Int) -> Int { (ms * 2205 + 99) / 100 }

fn loudest(samples: [Int]) -> Int {
  var found = 0
  for sample in samples { found = max(found, sample.abs()) }
  found
}

fn expect_note(samples: [Int], sound: Expected) {
  // It's there in its first millisecond and its last, but faintly, so it stands apart from the
  // next.
  expect 0 < loudest(samples.first_items(22)) < 1000 and 0 < loudest(samples.last_items(22)) < 1000
  expect samples[0] == 0 and samples[samples.size - 1].abs() <= 20

  // It doesn't clip, and has no corner sharper than a soft tone of its pitch would.
  peak = loudest(samples)
  expect peak < 20_000
  radians = 6.2832 * sound.hertz / 22_050.0
  var sharpest = 0
  for at in 2..samples.size {
    sharpest = max(sharpest, (samples[at] - 2 * samples[at - 1] + samples[at - 2]).abs())
  }

  expect F64(sharpest) <= 40.0 + 2.5 * F64(peak) * radians * radians

  // Once it has faded in, and until it fades out, the melody is louder than any count.
  if sound.end - sound.start < 100 { return }
  expect (measured_hertz(samples) / sound.hertz - 1.0).abs() < 0.001
  if sound.is_count {
    expect 2000 < peak < 5000
  } else {
    for at in 441..samples.size - 1323 by 441 { expect loudest(samples[at..at + 441]) > 7000 }
  }
}

// Times the wave's rises through zero, away from its faint ends.
fn measured_hertz(samples: [Int]) -> F64 {
  var rises = List<F64>()
  for at in 220..samples.size - 220 {
    (before, after) = (F64(samples[at - 1]), F64(samples[at]))
    if before < 0.0 <= after { rises.push(F64(at) - after / (after - before)) }
  }

  22_050.0 * F64(rises.size - 1) / (rises[rises.size - 1] - rises[0])
}
