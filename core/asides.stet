// Finds the parts of a sheet that aren't sung, such as "(yeah)".

import ./words { Range }

const brackets_and_breaks = ascii_set("()[]\r\n")

// Returns the outermost pairs of brackets. Each kind is balanced by itself, within one line.
internal fn bracketed_in(text: [u8]) -> List<Range> {
  // Each opening bracket has a pair, which is empty until it's closed. The stacks have those that
  // still could be, so a line of brackets with no partners is only read once.
  var pairs = List<Range>(), round = List<Size>(), square = List<Size>()
  var at = text.find_in_or_end(brackets_and_breaks)
  while at < text.size {
    edit stack = if text[at] is '(' | ')' { round } else { square }
    match text[at] {
      '(' | '[' => {
        stack.push(pairs.size)
        pairs.push(Range { start: at, end: at })
      }
      ')' | ']' => if stack.pop() is some(pair) { pairs[pair].end = at + 1 }
      else => {
        round.clear()
        square.clear()
      }
    }

    at += 1 + text[at + 1..].find_in_or_end(brackets_and_breaks)
  }

  var outermost = List<Range>()
  for pair in pairs {
    if (outermost.last()?.end else 0) <= pair.start < pair.end { outermost.push(pair) }
  }

  outermost
}

// Returns the text with spaces in place of the asides, so that everything else stays where it is.
internal fn blanked(text: Str, asides: [Range]) -> Text {
  claim result.size == text.size

  var bytes = copy text.bytes
  for aside in asides { bytes[aside.start..aside.end].fill(' ') }
  bytes.into_text() else panic("an aside is whole characters")
}
