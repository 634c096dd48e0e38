// Gives each family of rhymes a color, and turns the colored words into spans.

import graph { UnionFind }
import rhymes { Indexes, Span }
import ./lyric { Lyric }

// The words of a rhyme's two sides. A firm rhyme's sides have to end in one color.
pub data Link { earlier: Indexes, later: Indexes, score: Size, is_firm: Bool }

// `ends_rhyme` says that the word is the last of some rhyme's side, so its span stops there.
pub data Paint { color: Size, ends_rhyme: Bool }

// Returns each word's paint. A word that ends a rhyme has its family's color. Any other word of a
// chain has the color of the word that ends the highest-scoring chain that it's in.
pub fn paint_words(word_count: Size, links: [Link]) -> List<Paint?> {
  best_first = links.sorted_by(link => -link.score)
  var families = families_of(word_count, best_first)

  // Until they're numbered, a color is the word that stands for its family.
  var paints = List<Paint?>.filled(word_count, none)
  for link in best_first {
    for side in [link.earlier, link.later] {
      color = families.find(side.end - 1)
      paints[side.end - 1] = Paint { color, ends_rhyme: true }
      for edit paint in paints[side.start..side.end - 1] {
        if paint is none { paint = Paint { color, ends_rhyme: false } }
      }
    }
  }

  var numbers = Map<Size, Size>()
  for edit slot in paints {
    if edit slot is some(paint) {
      paint.color = numbers.get_or_insert(paint.color, numbers.size)
    }
  }

  paints
}

// Firm rhymes make the families. A looser one can bring in a word that's still alone, but doesn't
// join two families, or "tide" would give "night, light" and "wind, behind" the same color.
fn families_of(word_count: Size, best_first: [Link]) -> UnionFind {
  var families = UnionFind.new(), is_alone = List.filled(word_count, true)
  for is_firm in [true, false] {
    for link in best_first {
      (a, b) = (link.earlier.end - 1, link.later.end - 1)
      if link.is_firm != is_firm or not (is_firm or is_alone[a] or is_alone[b]) { continue }
      _ = families.union(a, b)
      is_alone[a] = false
      is_alone[b] = false
    }
  }

  families
}

// The words of a chain make one span, as far as they have one color and meet no aside.
pub fn spans_of(lyric: Lyric, paints: [Paint?]) -> List<Span> {
  var spans = List<Span>()
  for index, line in lyric.lines {
    original = lyric.lines[lyric.original(index)].words
    var previous: Paint? = none
    for offset, slot in paints[original.start..original.end] {
      if slot is some(paint) {
        range = lyric.words[line.words.start + offset].range
        goes_on = previous == Paint { color: paint.color, ends_rhyme: false }
          and not lyric.asides.any(
            aside => spans[spans.size - 1].range.end <= aside.start < range.start
          )
        if goes_on {
          spans[spans.size - 1].range.end = range.end
        } else {
          spans.push(Span { range, color: paint.color, is_repeat: line.repeat_of is not none })
        }
      }

      previous = slot
    }
  }

  spans
}
