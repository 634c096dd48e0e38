// Gives each family of rhymes a color, and turns the colored words into spans.

import graph { UnionFind }
import ./lyric { Indexes, Lyric }
import ./words { Range }

// Whole words of one line, and what lies between them. Colors are numbered from 0, in the order
// that they first appear. `is_repeat` says that the line is a repeat, and has its original's
// colors.
pub data Span { range: Range, color: Size, is_repeat: Bool }

// The words of a rhyme's two sides.
internal data Link { earlier: Indexes, later: Indexes, score: Size }

// `ends_rhyme` says that the word is the last of some rhyme's side, so its span stops there.
internal data Paint { color: Size, ends_rhyme: Bool }

// Returns each word's paint. Words that end the two sides of a rhyme are in one family. Any other
// word of a chain joins the family of the highest-scoring chain that it's in.
internal fn paint_words(word_count: Size, links: [Link]) -> List<Paint?> {
  var families = UnionFind.new()
  for link in links { _ = families.union(link.earlier.end - 1, link.later.end - 1) }

  // Until they're numbered, a color is the word that stands for its family.
  var paints = List<Paint?>.filled(word_count, none)
  for link in links.sorted_by(link => -link.score) {
    color = families.find(link.later.end - 1)
    for side in [link.earlier, link.later] {
      paints[side.end - 1] = Paint { color, ends_rhyme: true }
      for edit paint in paints[side.start..side.end - 1] {
        if paint is none { paint = Paint { color, ends_rhyme: false } }
      }
    }
  }

  var numbers = Map<Size, Size>()
  for edit slot in paints {
    if edit slot is some(paint) {
      paint.color = numbers.get_or_insert(paint.color, numbers.size)
    }
  }

  paints
}

// The words of a chain make one span, as far as they have one color.
internal fn spans_of(lyric: Lyric, paints: [Paint?]) -> List<Span> {
  var spans = List<Span>()
  for index, line in lyric.lines {
    original = lyric.lines[lyric.original(index)].words
    var previous: Paint? = none
    for offset, slot in paints[original.start..original.end] {
      if slot is some(paint) {
        range = lyric.words[line.words.start + offset].range
        if previous == Paint { color: paint.color, ends_rhyme: false } {
          spans[spans.size - 1].range.end = range.end
        } else {
          spans.push(Span { range, color: paint.color, is_repeat: line.repeat_of is not none })
        }
      }

      previous = slot
    }
  }

  spans
}
