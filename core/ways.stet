// Looks up what the vector code needs to know of some words, each pronounced one way.

import ./entries { Entries, Header, Pronunciation, syllable_count, weak_flag }
import ./kinds { kind_of }
import ./syllables { silence }
import ./tails { Kinds, Tail, Tails }

// Every list has an item for each word.
internal data Ways {
  pronunciations: List<Pronunciation>,
  // The last word of a line isn't weak here.
  headers: List<Header>,
  tails: Tails,
}

// Each word's header and tail are those of its pronunciation.
internal spec fn Ways.are_looked_up(self, ends_line: [Bool], entries: Entries) -> Bool {
  size = @pronunciations.size
  @headers.size == size
    and ends_line.size == size
    and @tails.last.size() == size
    and (every at, way in @pronunciations {
      @headers[at] == sung_header(entries.unit(way), ends_line[at])
    })
    and @have_tails(entries)
}

internal spec fn Ways.have_tails(self, entries: Entries) -> Bool {
  @headers.size == @pronunciations.size and every at, way in @pronunciations {
    @tails.tail_at(at) == tail_of(way, @headers[at], entries)
  }
}

// A word's tail is the kinds of its last two syllables.
internal spec fn tail_of(way: Pronunciation, header: Header, entries: Entries) -> Tail {
  Tail {
    last: kind_of(closing_syllable(way, header, entries)),
    before: kind_of(leading_syllable(way, header, entries)),
  }
}

// Returns the syllable before a word's last, or silence if it has none.
spec fn leading_syllable(way: Pronunciation, header: Header, entries: Entries) -> u32 {
  if syllable_count(header) > 1 { entries.unit(way + syllable_count(header) - 1) } else { silence }
}

internal spec fn sung_header(listed: Header, ends_line: Bool) -> Header {
  if ends_line { listed & ~weak_flag } else { listed }
}

// Returns the syllable that a rhyme with this word ends on, or silence if it can't end one.
spec fn closing_syllable(way: Pronunciation, header: Header, entries: Entries) -> u32 {
  if syllable_count(header) == 0 or (header & weak_flag) != 0 { return silence }
  entries.unit(way + syllable_count(header))
}

internal simd fn Ways.new(
  take pronunciations: List<Pronunciation>,
  ends_line: [Bool],
  entries: Entries,
) -> Ways {
  require ends_line.size == pronunciations.size
  claim result.pronunciations == old pronunciations and result.are_looked_up(ends_line, entries)

  size = pronunciations.size
  var headers = List.filled(size, Header(0))
  var last = List.filled(size, u32(0)), before = List.filled(size, u32(0))
  for at, pronunciation in pronunciations {
    invariant every done in 0..at {
      headers[done] == entries.unit(pronunciations[done])
        and (syllable_count(headers[done]) == 0
          or last[done] == entries.unit(pronunciations[done] + syllable_count(headers[done])))
        and (syllable_count(headers[done]) <= 1
          or before[done] == entries.unit(pronunciations[done] + syllable_count(headers[done]) - 1))
    }

    header = entries.header(pronunciation)
    headers[at] = header
    (before[at], last[at]) = entries.last_syllables(pronunciation, header)
  }

  spec listed_headers = headers
  spec listed_last = last
  spec listed_before = before
  for at in 0..size {
    invariant every left in at..size {
      headers[left] == listed_headers[left]
        and last[left] == listed_last[left]
        and before[left] == listed_before[left]
    }

    invariant every done in 0..at {
      headers[done] == sung_header(listed_headers[done], ends_line[done])
        and last[done] == closing_syllable(pronunciations[done], headers[done], entries)
        and before[done] == leading_syllable(pronunciations[done], headers[done], entries)
    }

    header = if ends_line[at] { headers[at] & ~weak_flag } else { headers[at] }
    headers[at] = header
    last[at] = if (syllable_count(header) > 0) & ((header & weak_flag) == 0) {
      last[at]
    } else {
      silence
    }

    before[at] = if syllable_count(header) > 1 { before[at] } else { silence }
  }

  Ways {
    pronunciations,
    headers,
    tails: Tails { last: Kinds.new(last), before: Kinds.new(before) },
  }
}

// Gives a word the way that another has.
internal inline fn Ways.set(edit self, at: Size, others: Ways, other: Size) {
  claim @pronunciations == (old self).pronunciations.with_item_at(at, others.pronunciations[other])
  claim @headers == (old self).headers.with_item_at(at, others.headers[other])
  claim @tails.last.size() == (old self).tails.last.size()
  claim every word in 0..@headers.size {
    @tails.tail_at(word)
      == if word == at { others.tails.tail_at(other) } else { (old self).tails.tail_at(word) }
  }

  @pronunciations[at] = others.pronunciations[other]
  @headers[at] = others.headers[other]
  @tails.set(at, others.tails.tail(other))
}
