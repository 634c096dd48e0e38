// Groups lines into verses, and decides whether a label names the next verse or recalls an earlier
// one.

import ./labels { Label }
import ./lyric { Indexes, Verse }
import ./roles { Role }

// `has_gap` says that a blank line came between a verse's label and its first line.
data Named { verse: Size, has_gap: Bool }

// `label` is waiting for a verse, and `has_gap` says that a blank line has come since. `latest` has
// the latest verse with lines, for each name.
internal type Outline {
  verses: List<Verse> = [],
  line_count: Size = 0,
  is_in_verse: Bool = false,
  label: Label? = none,
  has_gap: Bool = false,
  latest: Map<Text, Named> = Map(),
}

internal fn Outline.new() -> Outline { Outline {} }

internal inline fn Outline.add_line(edit self, take role: Role) {
  match take role {
    :sung => @add_sung_line()
    :label(label) => @add_label(label)
    :blank => @add_blank_line()
    :passed_over => {}
  }
}

fn Outline.add_label(edit self, take label: Label) {
  if @namesake() is some(named) { @recall(named.verse) }
  @label = label
  @has_gap = false
  @is_in_verse = false
}

fn Outline.add_blank_line(edit self) {
  @has_gap = true
  @is_in_verse = false
}

inline fn Outline.add_sung_line(edit self) {
  if not @is_in_verse { @start_verse() }
  @line_count += 1
  @verses[@verses.size - 1].lines.end = @line_count
}

// So far, only a recall is marked as a repeat, and it points to the verse that it recalls.
internal fn Outline.finish(take self) -> List<Verse> {
  var outline = take self
  if outline.namesake() is some(named) { outline.recall(named.verse) }
  take outline.verses
}

// Where a sheet leaves a blank line under a label as a matter of style, that makes no recall.
fn Outline.start_verse(edit self) {
  if @has_gap and @namesake() is some(named) and not named.has_gap { @recall(named.verse) }
  if @label?.name is some(name) {
    @latest[name] = Named { verse: @verses.size, has_gap: @has_gap }
  }

  @add_verse(none)
  @is_in_verse = true
}

// Returns the verse that the waiting label could recall.
fn Outline.namesake(self) -> Named? { @latest.get(try @label?.name) }

fn Outline.recall(edit self, verse: Size) { @add_verse(verse) }

// It has no lines yet, and uses up the label.
fn Outline.add_verse(edit self, repeat_of: Size?) {
  lines = Indexes { start: @line_count, end: @line_count }
  @verses.push(Verse { label: @label.take()?.range, lines, scheme: "", repeat_of })
}
