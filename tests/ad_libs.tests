// Adds asides to generated lyrics, to try rule 8 of NOTES.md.

import random { Rng }
import rhymes { Dictionary, Options, Range, Song, Sounds }
import ./plain { plain_rhymes }
import ./plain_choices { plain_choices }
import ./worlds { World }

// A text with asides added, and where its words and asides now are.
data Added { text: Text = "", words: List<Range> = [], asides: List<Range> = [] }

fn as_sheet(world: World) -> World {
  World { ..world, options: Options { ..world.options, is_sheet: true } }
}

// It has words of the language in it, which would rhyme, or marks that would mean something.
fn any_aside(edit rng: Rng, world: World) -> Text {
  word = world.vocabulary[rng.below(world.vocabulary.size)].spelling
  insides: List<Text> = ["", word, "{word} ({word}) zzz", "'{word}", "{word}’", "Chorus:", "🎸 x2"]
  inside = insides[rng.below(insides.size)]
  if rng.below(2) == 0 { "({inside})" } else { "[{inside}]" }
}

// Asides go before and after words, on either side of their quotation marks. A repeat mark may
// close a line.
fn add_asides(edit rng: Rng, world: World, text: Str, words: [Range]) -> Added {
  var added = Added {}, at: Size = 0
  for word in words {
    is_quoted = text.get(word.start - 1) == '\''
    start = word.start - rng.below(1 + Int(is_quoted))
    end = word.end + rng.below(1 + Int(is_quoted))
    added.text.add(text[at..start])
    added.add_some(edit rng, world)
    moved = added.text.size - start
    added.words.push(Range { start: word.start + moved, end: word.end + moved })
    added.text.add(text[start..end])
    added.add_some(edit rng, world)
    if (end == text.size or text[end] is '\r' | '\n') and rng.below(3) == 0 {
      added.text.add(" ")
      added.add(["x2", "×3", "10X"][rng.below(3)])
    }

    at = end
  }

  added.text.add(text[at..])
  added
}

fn Added.add_some(edit self, edit rng: Rng, world: World) {
  while rng.below(6) == 0 {
    @add(any_aside(edit rng, world))
    if rng.below(2) == 0 { @text.add(" ") }
  }
}

fn Added.add(edit self, aside: Str) {
  @asides.push(Range { start: @text.size, end: @text.size + aside.size })
  @text.add(aside)
}

// Returns all of a song but its positions and its asides, with a span for each colored word.
fn without_positions(song: Song) -> Song {
  nowhere = Range { start: 0, end: 0 }
  var rest = Song { ..song, asides: [] }
  rest.spans = List.filled_by(song.words.size, at => at).filter_map(at => {
    word = song.words[at].range
    span = try song.spans.first_where(s => s.range.start <= word.start and word.end <= s.range.end)
    rhymes.Span { ..span, range: Range { start: at, end: at + 1 } }
  })

  for edit verse in rest.verses { verse.label = verse.label.map(_ => nowhere) }
  for edit line in rest.lines { line.range = nowhere }
  for edit word in rest.words { word.range = nowhere }
  for edit unknown in rest.unknown_words { unknown.ranges.fill(nowhere) }
  for edit rhyme in rest.rhymes {
    rhyme.earlier.range = nowhere
    rhyme.later.range = nowhere
  }

  rest
}

// Returns the first word of each span.
fn first_words(song: Song) -> List<Int> {
  song.spans.map(span => song.words.partition_point(word => word.range.start < span.range.start))
}

test "asides change nothing but positions, and spans part just at them" (seed: u64) {
  set_time_limit(120s)
  var rng = random.new(seed)
  world = as_sheet(World.new(seed))
  written = world.write(seed)
  added = add_asides(edit rng, world, written.text, written.ranges)
  (before, after) = (world.highlight(written.text), world.highlight(added.text))
  expect after.words.map(word => word.range) == added.words and after.asides == added.asides
  expect without_positions(after) == without_positions(before)

  for span in after.spans {
    expect after.asides.all(aside => aside.end <= span.range.start or span.range.end <= aside.start)
  }

  var starts = Set.of(first_words(before))
  for aside in added.asides {
    next = added.words.find_where(word => word.start >= aside.end) else continue
    word = written.ranges[next]
    if before.spans.any(span => span.range.start < word.start < span.range.end) { starts.add(next) }
  }

  expect first_words(after) == starts.keys().sorted()
}

test "a sheet has the rhymes that the plain version finds in its sung words" (seed: u64) {
  set_time_limit(120s)
  var rng = random.new(seed)
  world = as_sheet(World.new(seed))
  written = world.write(seed)
  song = world.highlight(add_asides(edit rng, world, written.text, written.ranges).text)
  expect song.rhymes.map(r => (Int(r.earlier.words.start), Int(r.later.words.start), Int(r.score)))
    == plain_rhymes(world, plain_choices(world)).map(r => (r.earlier.0, r.later.0, r.score))
}

// Makes a sheet of these pieces, and then adds asides right against its words.
fn expect_asides_to_change_nothing(seed: u64, pieces: [Str], list: Str) {
  var rng = random.new(seed)
  text = List.filled_by(rng.below(200), _ => pieces[rng.below(pieces.size)]).join("")
  dictionary = Dictionary.parse(list, Sounds.english())
  before = rhymes.highlight(text, dictionary, Options { is_sheet: true })

  asides: List<Str> = ["", "", "(oh)", "[oh]", "(Hook)", "[Hook]", "[Verse 1: Ann]"]
  var longer: Text = text
  for word in reverse before.words {
    longer.insert(word.range.end, asides[rng.below(asides.size)])
    longer.insert(word.range.start, asides[rng.below(asides.size)])
  }

  after = rhymes.highlight(longer, dictionary, Options { is_sheet: true })
  expect without_positions(after) == without_positions(before)
}

test "an aside makes no label of a sung line, whatever brackets and colons it has" (seed: u64) {
  pieces =
    "(|)|[|]| | |:|:|\n|\n|\n|\n\n|*| Hook | Verse 1 | day | may |[Hook]|(oh)".split('|').list()
  expect_asides_to_change_nothing(seed, pieces, "day D EY1\nmay M EY1\nhook HH UH1 K")
}

test "an aside changes no word, whatever apostrophes its line has" (seed: u64) {
  pieces = "'|'|’| '|' | | |\n|...|-|day|may|cause|runnin|n".split('|').list()
  list = "day D EY1\nmay M EY1\n'cause K AH1 Z\ncause K AA1 Z\nrunnin' R AH1 N IH0 N\n'n' AH0 N"
  expect_asides_to_change_nothing(seed, pieces, list)
}

test "asides after a sung line change nothing, whatever doesn't show at its end" (seed: u64) {
  var rng = random.new(seed)
  pieces = "day|may| | | x2| x2|\u{200b}|\u{200b}|\u{ad}|!|*|(oh)|\n|\n".split('|').list()
  text = List.filled_by(rng.below(100), _ => pieces[rng.below(pieces.size)]).join("")
  dictionary = Dictionary.parse("day D EY1\nmay M EY1", Sounds.english())
  before = rhymes.highlight(text, dictionary, Options { is_sheet: true })

  asides: List<Str> = ["(oh)", " [oh]", " x3", " x3\u{200e}(oh)"]
  var longer: Text = text
  for line in reverse before.lines {
    longer.insert(line.range.end, asides[rng.below(asides.size)])
  }

  after = rhymes.highlight(longer, dictionary, Options { is_sheet: true })
  expect without_positions(after) == without_positions(before)
}
