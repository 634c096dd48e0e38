// Says what part each character plays in a word, and when two spellings are the same word.

import unicode

pub fn has_letter_or_digit(line: Str) -> Bool { line.chars.any(is_letter_or_digit) }

pub fn is_letter_or_digit(c: Char) -> Bool {
  if Int(c) < 128 { return c is 'a'..='z' | 'A'..='Z' | '0'..='9' }
  not is_apostrophe(c) and (unicode.is_letter(c) or unicode.category(c) is :decimal_number)
}

// A mark, such as an accent, belongs to what it follows. So the one in a red heart isn't a word.
pub fn is_mark(c: Char) -> Bool {
  Int(c) >= 128 and unicode.category(c) is :nonspacing_mark | :spacing_mark
}

// Word processors turn a typed apostrophe into either curly quote, and some people type an accent,
// a prime or a full-width one.
pub fn is_apostrophe(c: Char) -> Bool {
  c is '\'' | '\u{2018}' | '\u{2019}' | '\u{201b}' | '\u{2bc}' | '\u{b4}' | '`' | '\u{2032}'
    | '\u{ff07}'
}

pub fn is_hyphen(c: Char) -> Bool { c is '-' | '\u{2010}' | '\u{2011}' }

// These count as letters wherever they stand, as in "f**k" and "Ke$ha".
pub inline fn is_stand_in(c: Char) -> Bool { (c == '*') | (c == '$') }

// A run of these is part of a word if it's between two letters, as in "sh!t" and "R&B".
pub inline fn is_symbol(c: Char) -> Bool {
  (c == '!') | (c == '#') | (c == '%') | (c == '&') | (c == '@') | (c == '_')
}

// A soft hyphen, a joiner or a direction mark, which can sit inside a word without showing.
pub fn is_invisible(c: Char) -> Bool {
  c is '\u{ad}' | '\u{200c}' | '\u{200d}' | '\u{2060}' | '\u{200e}' | '\u{200f}'
}

// At either end of a line, a character that doesn't show counts as a space.
pub fn is_margin(c: Char) -> Bool { c.is_space() or is_invisible(c) or c == '\u{200b}' }

// Returns the form that a word is looked up by. Accents count, but case doesn't, and nor does the
// way that an accent, an apostrophe, a hyphen or a ligature was typed. It's in lower case and not
// case folded, which would make "Maße" and "Masse" one word.
pub fn key(word: Str) -> Text {
  if word.is_ascii() and not word.has('`') { return word.lower_ascii() }

  var plain = ""
  plain.reserve(word.size)
  for c in word.chars {
    if is_invisible(c) { continue }
    match c {
      'a'..='z' => plain.push_char(c)  // This only saves time.
      // `lower` then gives each sigma the form that its place calls for.
      'σ' | 'ς' => plain.push_char('Σ')
      'ﬀ'..='ﬆ' => plain.add(unicode.nfkd("{c}"))
      else => plain.push_char(if is_apostrophe(c) { '\'' } else if is_hyphen(c) { '-' } else { c })
    }
  }

  unicode.nfc(unicode.lower(unicode.trim(plain)))
}

// Says whether a key is ASCII letters and digits, with single apostrophes or hyphens between them
// and perhaps an apostrophe at each end. By itself, such a key is always exactly one word.
pub fn is_plain(key: [u8]) -> Bool {
  var is_after_letter = false
  for byte in key.strip_prefix("'") else key {
    is_letter = byte is 'a'..='z' | '0'..='9'
    if not is_letter and not (is_after_letter and byte is '\'' | '-') { return false }
    is_after_letter = is_letter
  }

  is_after_letter or (key.size > 1 and key.last() == '\'')
}

test is_plain {
  "rock'n'roll" => true
  "x-ray"       => true
  "'n'"         => true
  ""            => false
  "'"           => false
  "''"          => false
  "pre-"        => false
  "-ish"        => false
  "rock-'n'"    => false
  "a.m."        => false
  "café"        => false
}

// Does the same as `key` without allocating, unless the word is unusual.
pub inline fn write_key(word: Str, edit out: List<u8>) {
  out.clear()
  out.extend(word)
  var all_bits: u8 = 0
  for edit byte in out {
    all_bits |= byte
    byte = if byte == '`' { '\'' } else { byte.lower_ascii() }
  }

  if all_bits >= 128 { out = key(word).into_bytes() }
}

test key {
  "Night"         => "night"
  "DON’T"         => "don't"
  "Don`t"         => "don't"
  "Cafe\u{301}"   => "café"
  "to\u{ad}night" => "tonight"
  "X\u{2011}ray"  => "x-ray"
}
