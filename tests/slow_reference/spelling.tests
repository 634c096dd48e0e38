// Decides when two spellings are the same word.

import unicode

// Word processors turn a typed apostrophe into either curly quote, and some people type an accent,
// a prime or a full-width one.
pub fn is_apostrophe(c: Char) -> Bool {
  c is '\'' | '\u{2018}' | '\u{2019}' | '\u{201b}' | '\u{2bc}' | '\u{b4}' | '`' | '\u{2032}'
    | '\u{ff07}'
}

pub fn is_hyphen(c: Char) -> Bool { c is '-' | '\u{2010}' | '\u{2011}' }

// A soft hyphen, a joiner or a direction mark, which can sit inside a word without showing.
pub fn is_invisible(c: Char) -> Bool {
  c is '\u{ad}' | '\u{200c}' | '\u{200d}' | '\u{2060}' | '\u{200e}' | '\u{200f}'
}

// Returns a line with spaces in place of the characters at its start that don't show.
pub fn with_plain_start(line: Str) -> Text {
  body = line.trim_prefix("\u{feff}")
  (start, rest) = unicode.split_prefix_where(body, is_blank)
  "{line[..line.size - body.size]}{" ".repeat(start.size)}{rest}"
}

// The same for those at its end.
pub fn with_plain_end(line: Str) -> Text {
  (rest, end) = unicode.split_suffix_where(line, is_blank)
  "{rest}{" ".repeat(end.size)}"
}

fn is_blank(c: Char) -> Bool { c.is_space() or is_invisible(c) or c == '\u{200b}' }

// Returns the form that a word is looked up by. Accents count, but case doesn't, and nor does the
// way that an accent, an apostrophe, a hyphen or a ligature was typed. It's in lower case and not
// case folded, which would make "Maße" and "Masse" one word.
pub fn key(word: Str) -> Text {
  if word.is_ascii() and not word.has('`') { return word.lower_ascii() }

  var plain = ""
  for c in word.chars {
    if is_invisible(c) { continue }
    match c {
      // `lower` then gives each sigma the form that its place calls for.
      'σ' | 'ς' => plain.push_char('Σ')
      'ﬀ'..='ﬆ' => plain.add(unicode.nfkd("{c}"))
      else => plain.push_char(if is_apostrophe(c) { '\'' } else if is_hyphen(c) { '-' } else { c })
    }
  }

  unicode.nfc(unicode.lower(unicode.trim(plain)))
}
