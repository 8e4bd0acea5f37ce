import random

// An 8-bit recording that's silent but for these samples, each with its level.
fn clicks(rate: wav.Rate, count: Size, levels: [(Int, Int)]) -> Recording {
  var data = List.filled(count, u8(128))
  for (sample, level) in levels { data[sample] = u8(128 + level) }
  Recording { format: wav.Format { encoding: :unsigned8, channels: 1, rate }, data }
}

fn word_at(start: Millis, end: Millis) -> Word {
  Word { text: "a", start, end, sounds: [:ah], line: 1 }
}

test "nothing is heard in a silent recording" {
  recording = clicks(8000, 8000, [])
  loudness = measure(recording)
  expect not loudness.is_heard(word_at(0, 100)) and loudness.unscripted([word_at(0, 100)]) == []
}

test "a stretch is broken by a tenth of a second, or by a word in its quiet" {
  joined = clicks(8000, 2401, [0, 799, 1598, 2397, 2400].map(sample => (sample, 1)))
  expect measure(joined).unscripted([]) == [Stretch { first: 0, last: 2400 }]
  expect measure(joined).unscripted([word_at(50, 51)]) == []

  apart = clicks(8000, 2401, [0, 800, 1598, 2397, 2400].map(sample => (sample, 1)))
  brief = clicks(8000, 2401, [1, 799, 1598, 2397, 2400].map(sample => (sample, 1)))
  expect measure(apart).unscripted([]) == [] and measure(brief).unscripted([]) == []
}

test "a word in the last millisecond may have no sample" {
  recording = clicks(11_025, 12, [(11, 9)])
  expect recording.length() == 2 and not measure(recording).is_heard(word_at(1, 2))
}

// A plain model of "heard, but no word". Loud samples that no word covers are joined if they're
// under 0.1 seconds apart with no word between, and a group of 0.3 seconds or more is a stretch.
fn plain_stretches(loud: [Int], words: [Word], rate: Int) -> List<Stretch> {
  left = loud.filter(at => not words.any(word => word.start <= at * 1000 / rate < word.end))
  var groups = List<List<Int>>()
  for index, at in left {
    joins = index > 0
      and (at - left[index - 1]) * 1000 < 100 * rate
      and not words.any(word => left[index - 1] * 1000 < word.start * rate < at * 1000)
    if joins { groups[groups.size - 1].push(at) } else { groups.push([at]) }
  }

  groups
    .map(group => Stretch { first: group[0], last: group[group.size - 1] })
    .filter(stretch => (stretch.last - stretch.first) * 1000 >= 300 * rate)
}

test "what's heard matches a plain model, for words that overlap in any order" (seed: u32) {
  rate = each(8000, 11_025)
  var rng = random.new(seed), levels = List<(Int, Int)>(), at = rng.below(20)
  while at < 3 * rate {
    levels.push((at, [90, -90, 4, -4, 50, 50, 50, 3][rng.below(8)]))
    at += [1, 1 + rng.below(500), rate / 20, rate / 10 - 2 + rng.below(4)][rng.below(4)]
  }

  words = List.filled_by(rng.below(6), _ => {
    start = levels[rng.below(levels.size)].0 * 1000 / rate + rng.below(2)
    word_at(start, start + [1, 50, 100, 700][rng.below(4)])
  })

  loud = levels
    .filter(((_, level)) => levels.all(((_, other)) => level.abs() * 30 > other.abs()))
    .map(((sample, _)) => sample)
  recording = clicks(rate, 4 * rate, levels)
  loudness = measure(recording)
  expect loudness.unscripted(words) == plain_stretches(loud, words, rate)
  for word in words {
    expect loudness.is_heard(word)
      == loud.any(sample => word.start <= sample * 1000 / rate < word.end)
  }
}

fn hushes_in(recording: Recording) -> List<(Int, Int)> {
  measure(recording).hushes().map(hush => (hush.start, hush.end))
}

test "a hush is 300 whole milliseconds with no loud sample" {
  expect hushes_in(clicks(8000, 2416, [(7, 90), (2408, 90)])) == [(1, 301)]
  expect hushes_in(clicks(8000, 2416, [(7, 90), (1000, 3), (2408, 4)])) == [(1, 301)]

  // Each of these has over 0.3 seconds between its two samples, but only 299 quiet milliseconds.
  expect hushes_in(clicks(8000, 2416, [(8, 90), (2415, 90)])) == []
  expect hushes_in(clicks(8000, 2416, [(0, 90), (2407, 90)])) == []
}

test "a hush may begin or end the recording, whose last millisecond needn't be full" {
  expect hushes_in(clicks(8000, 4801, [(2400, 90)])) == [(0, 300), (301, 601)]
  expect hushes_in(clicks(8000, 4800, [(2400, 90)])) == [(0, 300)]
  expect hushes_in(clicks(8000, 8000, [])) == [(0, 1000)]
  expect hushes_in(clicks(8000, each(0, 2392), [])) == []
}

test "the hushes match a plain model" (seed: u32) {
  rate = each(8000, 11_025, 44_100)
  var rng = random.new(seed), levels = [(rng.below(rate), 90)] + List<(Int, Int)>()
  for _ in 0..rng.below(8) {
    gap = [rng.below(rate / 2), (299 + rng.below(3)) * rate / 1000 + rng.below(20)][rng.below(2)]
    levels.push((levels[levels.size - 1].0 + 1 + gap, [-90, 4, 3][rng.below(3)]))
  }

  recording = clicks(rate, levels[levels.size - 1].0 + 1 + rng.below(rate / 2), levels)
  loud = levels.filter(((_, level)) => level != 3).map(((sample, _)) => sample * 1000 / rate)
  times = List.filled_by(recording.length(), time => time)
  var expected = List<(Int, Int)>()
  for run in times.chunks_by(time => loud.has(time)) {
    if run.size >= 300 and not loud.has(run[0]) { expected.push((run[0], run[0] + run.size)) }
  }

  expect hushes_in(recording) == expected
}
