// Prints a lyric with its rhymes marked, in color on a terminal and in brackets anywhere else.
//
//     demo                 uses the lyric and the pronunciations beside this file
//     demo LYRIC LIST      uses your own, where LIST is in the CMU Pronouncing Dictionary's format
//
// With --sheet, it reads the lyric as a sheet, with ad libs, repeat marks and section headings.

import io
import rhymes { Dictionary, Options, Range, Song, Sounds, Span }
import terminal

const sample_lyric: Str = embed "lyric.txt"
const sample_list: Str = embed "words.dict"

fn main() -> u8 {
  args = Env.args()
  options = Options { is_sheet: args.any(arg => arg == "--sheet") }
  match args {
    [] | ["--sheet"] => show(sample_lyric, sample_list, options)
    ["--sheet", lyric, list] | [lyric, list, "--sheet"] =>
      show(io.read_text("{lyric}"), io.read_text("{list}"), options)
    [lyric, list] if not options.is_sheet =>
      show(io.read_text("{lyric}"), io.read_text("{list}"), options)
    else => {
      Log.line("usage: demo [--sheet] [LYRIC LIST]")
      return 2
    }
  }

  0
}

fn show(text: Str, list: Str, options: Options) {
  dictionary = Dictionary.parse(list, Sounds.english())
  song = rhymes.highlight(text, dictionary, options)
  print_verses(text, song, terminal.palette(:output) is :true_color | :ansi256)

  for rhyme in song.rhymes {
    phrases = "{part(text, rhyme.earlier.range)} / {part(text, rhyme.later.range)}"
    quality = if rhyme.is_perfect() { "perfect" } else { "near" }
    position = if rhyme.is_end_rhyme { "end" } else { "internal" }
    Console.print("{phrases}: {quality} {position} rhyme, scoring {rhyme.score}")
  }

  for unknown in song.unknown_words { Console.print("no pronunciation: {unknown.word}") }
}

fn print_verses(text: Str, song: Song, has_color: Bool) {
  var next_span = 0
  for verse in song.verses {
    label = verse.label.map(range => "{part(text, range)}: ") else ""
    Console.print("{label}{verse.scheme}{if verse.repeat_of is none { "" } else { " (a repeat)" }}")
    for line in song.lines[verse.lines.start..verse.lines.end] {
      var out = "  ", at = line.range.start
      while song.spans.get(next_span) is some(span) and span.range.end <= line.range.end {
        out.add("{text[at..span.range.start]}{marked(text, span, has_color)}")
        at = span.range.end
        next_span += 1
      }

      Console.print("{out}{text[at..line.range.end]}")
    }

    Console.print("")
  }
}

fn marked(text: Str, span: Span, has_color: Bool) -> Text {
  if not has_color { return "[{part(text, span.range)}]{span.color}" }

  rgb = rhymes.rgb_of(span.color)
  "\u{1b}[30;48;2;{rgb.red};{rgb.green};{rgb.blue}m{part(text, span.range)}\u{1b}[0m"
}

fn part(text: Str, range: Range) -> Str { text[range.start..range.end] }
