import ./dictionary { Dictionary }
import ./sounds { Sounds }

// Shows each verse as "label: line / line", with a | between verses and =N after a repeat.
fn outline(text: Str) -> Text {
  dictionary = Dictionary.parse("", Sounds.english())
  lyric = Lyric.parse(text, dictionary.entries)
  verses = lyric.verses.map(verse => {
    label = verse.label.map(range => "{text[range.start..range.end]}: ") else ""
    lines = lyric.lines[verse.lines.start..verse.lines.end].map(line => {
      "{text[line.range.start..line.range.end]}{line.repeat_of.map(n => "={n}") else ""}"
    })

    "{label}{lines.join(" / ")}{verse.repeat_of.map(n => " (={n})") else ""}"
  })

  verses.join(" | ")
}

test outline {
  ""                                   => ""
  "\n \n...\n"                         => ""
  "a\nb\r\nc\rd\n"                     => "a / b / c / d"
  "a\r\n\r\n\r\nb\n* * *\nc"           => "a | b | c"
  "\u{feff}[Intro]\na\n [Verse 1] \nb" => "Intro: a | Verse 1: b"
  "[Chorus]\n[Bridge]\n\na\n\nb"       => "Bridge: a | b"
  "[oh] a [oh]"                        => "[oh] a [oh]"
  "a b\nA, b!\nab\nb a\na b"           => "a b / A, b!=0 / ab / b a / a b=0"
  "a\nb\n\nc\n\nA\nB\n\nb\na"          => "a / b | c | A=0 / B=1 (=0) | b=1 / a=0"
  "a\nb\n\na"                          => "a / b | a=0"
}
