// Tells a quotation mark from an apostrophe that's part of a word, since they're typed alike.

import ./entries { Entries }
import ./ranges { Range }
import ./spelling { is_apostrophe }
import ./stems { Reading, Stem, reading_at, split_at_hyphens, stems_in }

// The first place in a line where a quotation could open, and the last where one could close.
internal data Quotes { first_opening: Size? = none, last_closing: Size? = none }

// An apostrophe at a word's edge stands for missing letters, so dropping it would be a guess:
// "thin'" isn't "thin". It's only left out if the list doesn't have the word with it, and it has a
// partner on the line that makes it a quotation mark.
internal fn read_unquoted(
  text: Str,
  stem: Stem,
  line: Range,
  edit known: Quotes?,
  entries: Entries,
) -> Reading {
  claim result.range.start == stem.wide.start or result.range.start == stem.bare.start
  claim result.range.end == stem.wide.end or result.range.end == stem.bare.end

  whole = reading_at(text, stem.wide, entries)
  if whole.entry is not none or stem.wide == stem.bare { return whole }

  quotes = known else quotes_in(text, line, entries)
  known = quotes
  may_open = quotes.last_closing is some(at) and at >= stem.bare.end
  may_close = quotes.first_opening is some(at) and at < stem.bare.start
  start = if may_open { stem.bare.start } else { stem.wide.start }
  end = if may_close { stem.bare.end } else { stem.wide.end }
  for range in [Range { ..stem.wide, end }, Range { ..stem.wide, start }] {
    word = reading_at(text, range, entries)
    if word.entry is not none { return word }
  }

  reading_at(text, Range { start, end }, entries)
}

// An apostrophe that belongs to a listed word, such as "'cause", is no quotation mark.
fn quotes_in(text: Str, line: Range, entries: Entries) -> Quotes {
  var quotes = Quotes {}, end = line.start
  for stem in stems_in(text, line) {
    // One that touches no word could face either way.
    if text[end..stem.wide.start].chars.any(is_apostrophe) {
      quotes = Quotes { first_opening: quotes.first_opening else end, last_closing: end }
    }

    end = stem.wide.end
    if stem.wide == stem.bare or is_listed(text, stem.wide, entries) { continue }

    parts = split_at_hyphens(text, stem)
    for part in parts {
      if parts.size > 1 and is_listed(text, part.wide, entries) { continue }
      if part.wide.end > part.bare.end { quotes.last_closing = part.bare.end }
      if part.wide.start < part.bare.start and quotes.first_opening is none {
        quotes.first_opening = part.wide.start
      }
    }
  }

  if text[end..line.end].chars.any(is_apostrophe) { quotes.last_closing = end }
  quotes
}

fn is_listed(text: Str, range: Range, entries: Entries) -> Bool {
  reading_at(text, range, entries).entry is not none
}
