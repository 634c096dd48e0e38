// Finds the parts of a sheet that aren't sung, such as "(yeah)" and "x2".

import unicode
import ./ranges { Range }
import ./spelling { has_letter_or_digit, is_margin, is_stand_in }

const brackets_and_breaks = ascii_set("()[]\r\n")

// Returns the outermost pairs of brackets. Each kind is balanced by itself, within one line.
internal fn bracketed_in(text: [u8]) -> List<Range> {
  // Each opening bracket has a pair, which is empty until it's closed. The stacks have those that
  // still could be, so a line of brackets with no partners is only read once.
  var pairs = List<Range>(), round = List<Size>(), square = List<Size>()
  var at = text.find_in_or_end(brackets_and_breaks)
  while at < text.size {
    edit stack = if text[at] is '(' | ')' { round } else { square }
    match text[at] {
      '(' | '[' => {
        stack.push(pairs.size)
        pairs.push(Range { start: at, end: at })
      }
      ')' | ']' => if stack.pop() is some(pair) { pairs[pair].end = at + 1 }
      else => {
        round.clear()
        square.clear()
      }
    }

    at += 1 + text[at + 1..].find_in_or_end(brackets_and_breaks)
  }

  var outermost = List<Range>()
  for pair in pairs {
    if (outermost.last()?.end else 0) <= pair.start < pair.end { outermost.push(pair) }
  }

  outermost
}

// Returns the repeat marks that no sung word follows, from a line or a label that has had its
// brackets blanked. Adding an aside mustn't make a word of a mark, so at a line's end, what doesn't
// show is a space even with asides after it.
internal fn closing_marks_in(text: Str, line: Range, ends_line: Bool = false) -> List<Range> {
  var rest = text[line.start..line.end].trim_end()

  // This only saves time.
  if rest.bytes.last() is some(last) and last.is_letter() and last is not 'x' | 'X' { return [] }

  var marks = List<Range>(), after_stand_ins: Size? = none, is_at_end = ends_line
  while not rest.is_empty() {
    rest =
      unicode.split_suffix_where(rest, c => if is_at_end { is_margin(c) } else { c.is_space() }).0
    (before, piece) = unicode.split_suffix_where(rest, c => not c.is_space())
    is_mark = is_repeat_mark(piece)
    is_at_end &= is_mark
    if is_mark {
      marks.push(Range { start: line.start + before.size, end: line.start + rest.size })
    } else if has_letter_or_digit(piece) {
      // Only now is it known that any "****" after this is a sung word.
      marks.truncate(after_stand_ins else marks.size)
      break
    } else if after_stand_ins is none and piece.chars.any(is_stand_in) {
      after_stand_ins = marks.size
    }

    rest = before
  }

  marks.reverse()
  marks
}

fn is_repeat_mark(piece: Str) -> Bool {
  digits = unicode.trim_where(piece, c => c is 'x' | 'X' | '×')
  not digits.is_empty()
    and digits.chars.all(unicode.is_digit)
    and piece.char_count() == digits.char_count() + 1
}

// Returns the text with spaces in place of the asides, so that everything else stays where it is.
internal fn blanked(text: Str, asides: [Range]) -> Text {
  claim result.size == text.size

  var bytes = copy text.bytes
  for aside in asides { bytes[aside.start..aside.end].fill(' ') }
  bytes.into_text() else panic("an aside is whole characters")
}
