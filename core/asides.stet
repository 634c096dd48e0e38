// Finds the parts of a sheet that aren't sung, such as "(yeah)" and "x2".

import unicode
import ./ranges { Range, trim_end_where }
import ./spelling { has_letter_or_digit, is_margin, is_stand_in }

const brackets_and_breaks = ascii_set("()[]\r\n")

// Returns the outermost pairs of brackets. Each kind is balanced by itself, within one line.
internal fn bracketed_in(text: [u8]) -> List<Range> {
  // Each opening bracket has a pair, which is empty until it's closed. The stacks have those that
  // still could be, so a line of brackets with no partners is only read once.
  var pairs = List<Range>(), round = List<Size>(), square = List<Size>()
  var at = text.find_in_or_end(brackets_and_breaks)
  while at < text.size {
    edit stack = if text[at] is '(' | ')' { round } else { square }
    match text[at] {
      '(' | '[' => {
        stack.push(pairs.size)
        pairs.push(Range { start: at, end: at })
      }
      ')' | ']' => if stack.pop() is some(pair) { pairs[pair].end = at + 1 }
      else => {
        round.clear()
        square.clear()
      }
    }

    at += 1 + text[at + 1..].find_in_or_end(brackets_and_breaks)
  }

  var outermost = List<Range>()
  for pair in pairs {
    if (outermost.last()?.end else 0) <= pair.start < pair.end { outermost.push(pair) }
  }

  outermost
}

// Returns a whole line's repeat marks, from last to first. Its brackets have to have been blanked.
//
// What doesn't show is a space at a line's end, and adding an aside mustn't make a word of a mark.
// So it's also a space after each of the marks that the line ends with.
internal fn marks_closing_line(text: Str, line: Range) -> List<Range> {
  if not may_have_marks(text[line.start..line.end]) { return [] }

  var marks = List<Range>(), rest = line
  loop {
    rest = trim_end_where(text, rest, is_margin)
    piece = last_piece(text, rest)
    if not is_repeat_mark(text[piece.start..piece.end]) { break }
    marks.push(piece)
    rest.end = piece.start
  }

  marks.append(closing_marks_in(text, rest))
  marks
}

// Returns the repeat marks that no sung word follows in part of a line, from last to first. Its
// brackets have to have been blanked.
internal fn closing_marks_in(text: Str, part: Range) -> List<Range> {
  if not may_have_marks(text[part.start..part.end]) { return [] }

  var marks = List<Range>(), rest = part
  while rest.end > rest.start {
    piece = last_piece(text, trim_end_where(text, rest, c => c.is_space()))
    if is_repeat_mark(text[piece.start..piece.end]) {
      marks.push(piece)
    } else if has_letter_or_digit(text[piece.start..piece.end]) {
      // The line has a real word, so any "****" after this one is sung too.
      stand_in = text.bytes[piece.end..part.end].find_last_where(byte => is_stand_in(Char(byte)))
      if stand_in is some(at) { marks.retain(mark => mark.start > piece.end + at) }
      break
    }

    rest.end = piece.start
  }

  marks
}

// Rules out most lines without cutting them into pieces, which only saves time.
inline fn may_have_marks(line: Str) -> Bool {
  last = line.trim_end().bytes.last() else return false
  if last.is_letter() {
    last is 'x' | 'X'
  } else {
    line.has('x') or line.has('X') or line.contains("×")
  }
}

// Returns what comes after a range's last space.
inline fn last_piece(text: Str, range: Range) -> Range {
  Range { ..range, start: trim_end_where(text, range, c => not c.is_space()).end }
}

fn is_repeat_mark(piece: Str) -> Bool {
  digits = without_sign(piece, "x") else without_sign(piece, "X") else without_sign(piece, "×")
  digits is some(it) and not it.is_empty() and it.chars.all(unicode.is_digit)
}

inline fn without_sign(piece: Str, sign: Str) -> Str? {
  from piece

  piece.strip_prefix(sign) else piece.strip_suffix(sign)
}

// Returns the text with spaces in place of the asides, so that everything else stays where it is.
internal fn blanked(text: Str, asides: [Range]) -> Text {
  claim result.size == text.size

  var bytes = copy text.bytes
  for aside in asides { bytes[aside.start..aside.end].fill(' ') }
  bytes.into_text() else panic("an aside is whole characters")
}
