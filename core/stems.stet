// Finds the stretches of a text that could be words, a character at a time.

import ./entries { Entries, Entry }
import ./ranges { Range }
import ./spelling {
  is_apostrophe, is_hyphen, is_invisible, is_letter_or_digit, is_mark, is_stand_in, is_symbol,
}

// A stem is a run of letters, digits and stand-ins, with any gaps between them that aren't `apart`.
// `wide` also takes in an apostrophe just before it, and one just after.
internal data Stem { bare: Range, wide: Range }

// What has come since a stem's last letter. A `link` is a hyphen, or an apostrophe that may have a
// full stop before it.
type Gap = empty | full_stop | link | symbols | apart

fn Gap.followed_by(self, c: Char) -> Gap {
  match self {
    :empty if c == '.' => :full_stop
    :empty if is_hyphen(c) => :link
    :empty | :full_stop if is_apostrophe(c) => :link
    :empty | :symbols if is_symbol(c) => :symbols
    else => :apart
  }
}

// The stems are in order between these positions, and no two share an apostrophe.
spec fn are_apart(stems: [Stem], start: Int, end: Int) -> Bool {
  start <= end and every at, stem in stems {
    end_before(stems, at, start)
      <= stem.wide.start
      <= stem.bare.start
      <= stem.bare.end
      <= stem.wide.end
      <= end
  }
}

internal spec fn end_before(stems: [Stem], at: Int, start: Int) -> Int {
  if 0 < at <= stems.size { stems[at - 1].wide.end } else { start }
}

internal fn stems_in(text: Str, range: Range) -> List<Stem> {
  claim are_apart(result, range.start, range.end)

  var stems = List<Stem>(), previous = ' ', previous_start: Size = 0
  var end = range.start, gap = Gap.apart
  for c in text[range.start..range.end].chars {
    invariant end + _rest.size == range.end and are_apart(stems, range.start, end)
    invariant if is_apostrophe(previous) {
      range.start <= previous_start <= end
        and (end_before(stems, stems.size, range.start) <= previous_start or gap is :link)
    }

    start = end
    end += c.utf8_size()
    if is_invisible(c) { continue }

    if is_letter_or_digit(c) or is_stand_in(c) or (is_mark(c) and gap is :empty) {
      if gap is not :apart and edit stems.last() is some(stem) {
        stem.bare.end = end
        stem.wide.end = end
      } else {
        wide_start = if is_apostrophe(previous) { previous_start } else { start }
        stems.push(Stem { bare: Range { start, end }, wide: Range { start: wide_start, end } })
      }

      gap = :empty
    } else {
      if gap is :empty and is_apostrophe(c) and edit stems.last() is some(stem) {
        stem.wide.end = end
      }

      gap = gap.followed_by(c)
    }

    (previous, previous_start) = (c, start)
  }

  stems
}

internal fn has_hyphen(stem: Str) -> Bool {
  for c in stem.chars {
    if is_hyphen(c) { return true }
  }

  false
}

internal fn split_at_hyphens(text: Str, stem: Stem) -> List<Stem> {
  proved require stem.wide.start <= stem.bare.start <= stem.bare.end <= stem.wide.end
  claim are_apart(result, stem.wide.start, stem.wide.end)

  var parts = List<Stem>(), rest = stem, next = stem.bare.start
  for c in text[stem.bare.start..stem.bare.end].chars {
    invariant next + _rest.size == stem.bare.end
      and are_apart(parts, stem.wide.start, rest.wide.start)
    invariant rest.wide.start <= rest.bare.start <= next
      and rest.bare.end == stem.bare.end
      and rest.wide.end == stem.wide.end

    end = next
    next += c.utf8_size()
    if not is_hyphen(c) { continue }

    parts.push(Stem { bare: Range { ..rest.bare, end }, wide: Range { ..rest.wide, end } })
    rest.bare.start = next
    rest.wide.start = next
  }

  parts.push(rest)
  parts
}

// What some text turned out to be. `entry` is none if the list doesn't have the key.
internal data Reading { range: Range, key: Text, entry: Entry? }

internal fn reading_at(text: Str, range: Range, entries: Entries) -> Reading {
  claim result.range == range

  key = spelling.key(text[range.start..range.end])
  entry = entries.find(key)
  Reading { range, key, entry }
}
