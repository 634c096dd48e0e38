// Looks up what the vector code needs to know of some words, each pronounced one way.

import ./entries { Entries, Header, Pronunciation, syllable_count, weak_flag }
import ./syllables { silence }
import ./tails { Classes, Tails }

// Every list has an item for each word.
internal data Ways {
  pronunciations: List<Pronunciation>,
  // The last word of a line isn't weak here.
  headers: List<Header>,
  tails: Tails,
}

internal simd fn Ways.new(
  take pronunciations: List<Pronunciation>,
  ends_line: [Bool],
  entries: Entries,
) -> Ways {
  require ends_line.size == pronunciations.size

  size = pronunciations.size
  var headers = List.filled(size, Header(0))
  var last = List.filled(size, u32(0)), before = List.filled(size, u32(0))
  for at, pronunciation in pronunciations {
    header = entries.header(pronunciation)
    headers[at] = header
    (before[at], last[at]) = entries.last_syllables(pronunciation, header)
  }

  for at in 0..size {
    header = if ends_line[at] { headers[at] & ~weak_flag } else { headers[at] }
    headers[at] = header
    last[at] = if (syllable_count(header) > 0) & ((header & weak_flag) == 0) {
      last[at]
    } else {
      silence
    }

    before[at] = if syllable_count(header) > 1 { before[at] } else { silence }
  }

  Ways {
    pronunciations,
    headers,
    tails: Tails { last: Classes.new(last), before: Classes.new(before) },
  }
}

// Gives a word the way that another has.
internal inline fn Ways.set(edit self, at: Size, others: Ways, other: Size) {
  @pronunciations[at] = others.pronunciations[other]
  @headers[at] = others.headers[other]
  @tails.set(at, others.tails.tail(other))
}
