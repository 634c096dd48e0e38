// Finds the words of one line, and looks them up.

import rhymes { Range }
import unicode
import ./dictionary { Dictionary, Entry }
import ./spelling { is_apostrophe, is_hyphen, is_invisible }

// `entry` is none if the list doesn't have the word.
pub data Word { range: Range, key: Text, entry: read Entry? }

// A stem is a run of letters and digits, with any joints between them.
// `wide` also takes in an apostrophe just before it, and one just after.
data Stem { bare: Range, wide: Range }

// The line's apostrophes that could open a quotation, and those that could close one.
data Quotes { openings: List<Size> = [], closings: List<Size> = [] }

// `offset` is where the line starts in the lyric's text.
pub fn add_words(edit words: List<Word>, line: Str, offset: Size, dictionary: Dictionary) {
  from dictionary

  if not line.char_list().any(is_letter_or_digit) { return }

  first = words.size
  (stems, apostrophes) = scan(line)

  // An apostrophe that belongs to a listed word, such as "'cause", is no quotation mark.
  var quotes = apostrophes
  for stem in stems {
    for part in [stem] + split_at_hyphens(line, stem) {
      if word_at(line, part.wide, dictionary).entry is none { continue }
      quotes.openings.retain(at => not (part.wide.start <= at < part.wide.end))
      quotes.closings.retain(at => not (part.wide.start <= at < part.wide.end))
    }
  }

  for stem in stems {
    whole = look_up(line, stem, quotes, dictionary)
    if whole.entry is not none {
      words.push(whole)
      continue
    }

    for part in split_at_hyphens(line, stem) { words.push(look_up(line, part, quotes, dictionary)) }
  }

  for edit word in words[first..] {
    word.range = Range { start: offset + word.range.start, end: offset + word.range.end }
  }
}

pub fn is_word_char(c: Char) -> Bool { is_letter_or_digit(c) or c is '*' | '$' }

pub fn is_letter_or_digit(c: Char) -> Bool {
  if Int(c) < 128 { return c is 'a'..='z' | 'A'..='Z' | '0'..='9' }
  not is_apostrophe(c) and (unicode.is_letter(c) or unicode.category(c) is :decimal_number)
}

// A mark, such as an accent, belongs to what it follows. So the one in a red heart isn't a word.
fn is_mark(c: Char) -> Bool {
  Int(c) >= 128 and unicode.category(c) is :nonspacing_mark | :spacing_mark
}

// Says whether these are part of a word, when they're all that stands between two of its letters.
fn is_joint(between: [Char]) -> Bool {
  between.all(c => c is '!' | '#' | '%' | '&' | '@' | '_') or match between {
    [c] => is_apostrophe(c) or is_hyphen(c) or c == '.'
    ['.', c] => is_apostrophe(c)
    else => false
  }
}

fn scan(line: Str) -> (List<Stem>, Quotes) {
  var stems = List<Stem>(), quotes = Quotes {}, visible = List<(Char, Range)>()
  for (start, c) in unicode.char_indices(line) {
    if not is_invisible(c) {
      visible.push((c, Range { start, end: start + c.utf8_size() }))
    }
  }

  var between = List<Char>()
  for at, (c, range) in visible {
    previous = visible.get(at - 1).map(other => other.0) else ' '
    touches = at > 0 and stems.last()?.bare.end == visible[at - 1].1.end
    if is_word_char(c) or (is_mark(c) and touches) {
      if (touches or is_joint(between)) and edit stems.last() is some(stem) {
        stem.bare.end = range.end
        stem.wide.end = range.end
      } else {
        start = if is_apostrophe(previous) { visible[at - 1].1.start } else { range.start }
        if start < range.start { quotes.openings.push(start) }
        stems.push(Stem { bare: range, wide: Range { ..range, start } })
      }

      between.clear()
      continue
    }

    between.push(c)
    if is_apostrophe(c) {
      if touches and edit stems.last() is some(stem) { stem.wide.end = range.end }
      is_before_word = visible.get(at + 1) is some((next, _)) and is_word_char(next)
      if not is_before_word { quotes.closings.push(range.start) }
      if not is_before_word and not touches { quotes.openings.push(range.start) }
    }
  }

  (stems, quotes)
}

// An apostrophe at a word's edge stands for missing letters, so dropping it would be a guess:
// "thin'" isn't "thin". It's only left out if the list doesn't have the word with it, and it has a
// partner on the line that makes it a quotation mark.
fn look_up(line: Str, stem: Stem, quotes: Quotes, dictionary: Dictionary) -> Word {
  from dictionary

  if stem.wide == stem.bare { return word_at(line, stem.bare, dictionary) }

  may_open = quotes.closings.any(at => at >= stem.bare.end)
  may_close = quotes.openings.any(at => at < stem.bare.start)
  start = if may_open { stem.bare.start } else { stem.wide.start }
  end = if may_close { stem.bare.end } else { stem.wide.end }
  for range in [stem.wide, Range { ..stem.wide, end }, Range { ..stem.wide, start }] {
    word = word_at(line, range, dictionary)
    if word.entry is not none { return word }
  }

  word_at(line, Range { start, end }, dictionary)
}

fn word_at(line: Str, range: Range, dictionary: Dictionary) -> Word {
  key = spelling.key(line[range.start..range.end])
  entry = dictionary.find(key)
  Word { range, key, entry }
}

fn split_at_hyphens(line: Str, stem: Stem) -> List<Stem> {
  var parts = List<Stem>(), rest = stem
  for (offset, c) in unicode.char_indices(line[stem.bare.start..stem.bare.end]) {
    if not is_hyphen(c) { continue }

    end = stem.bare.start + offset
    parts.push(Stem { bare: Range { ..rest.bare, end }, wide: Range { ..rest.wide, end } })
    rest.bare.start = end + c.utf8_size()
    rest.wide.start = rest.bare.start
  }

  parts.push(rest)
  parts
}
