# Reviews

## 2027-01-09, at c33c989
Two bugs were seen. The cases use the English table, the default options and this list. ⏎ is a line
break.

```text
be B IY1
city S IH1 T IY0
cold K OW1 L D
day D EY1
eternity IH0 T ER1 N IH0 T IY0
gold G OW1 L D
light L AY1 T
may M EY1
night N AY1 T
```

### Bugs
1. **An aside just inside an opening single quote loses the line's end rhyme.**
   - Input, as a sheet: `'(oh) cold night'⏎gold light`. Curly quotes do the same.
   - Right answer: that of `'cold night'⏎gold light`, which is AA, with "cold night / gold light"
     scoring 200 and no unknown words. By rule 8 of NOTES.md, an aside before a line's words changes
     no rhyme or scheme. `(oh) 'cold night'` and `'cold night (oh)'` do get that answer.
   - What it did: the scheme is ?A, `night'` is reported as unknown, and the only rhyme is "cold /
     gold". A repeat is lost too: `'cold night'⏎'(oh) cold night'` is A? and not Aa.
   - Punctuation there does the same, sheet or not: `'...cold night'` and `‘“Cold” night’` report
     `night'`, though its quote has a partner on the line. `'cold night...'` is read rightly.
2. **Between line ends, one stress isn't enough for a rhyme of two syllables.** This is silent.
   - Input: `city⏎eternity`.
   - Right answer: AA, with one end rhyme of two syllables that scores 185. The pairs score 85 and
     100, and README.md says that a chain starts on stressed syllables, "though between line ends one
     stress is enough". It gives no limit on that chain's length, and nor does NOTES.md.
   - What it did: AB, with no rhyme and no span. `be⏎eternity` is AA, on one stress and only 85.
   - tests/plain.tests has the program's reading. If the owner meant that exception for one syllable
     alone, then it's README.md that's wrong.

### For the owner to decide
These were all seen, and follow README.md or NOTES.md as they stand. The first three give no warning.
- **A pick in a repeated line changes the first appearance too,** so it can remove a rhyme in a verse
  that nobody clicked. With the ticket's "read", and "i", "bed" and "need" listed,
  `i read⏎bed⏎⏎i read⏎need` is AA and AB. With the pick (15, 1) it's AB and AA.
- **Some headings on a sheet are passed over, and their verses run together.**
  `day⏎may⏎[Hook] (x2):⏎night⏎light` is one verse, AABB, though `[Hook]: (x2)` and `Hook (x2):` are
  labels. `[Hook] :` is passed over too, and so is `[Hook]` with a zero-width space after it.
  README.md names only `[Chorus] - x2`.
- **Some lines are taken for labels.** A transcriber's `[?]` on its own line splits its verse in
  two. On a sheet, the words of `Hook: I told:` are neither sung nor reported.
- **A repeat mark that touches punctuation is sung,** as in `[Hook]:x2`, `[Hook] x2:` and `light x2.`,
  and its line gets a `?`. Adding an aside, as in `light x2(oh).`, then changes the scheme. NOTES.md
  allows that under repeat marks, but rule 8 doesn't.
- **Single quotes around two lines** make their first and last words unknown: `'cold⏎night'⏎light` is
  ??A.

### What else was tried, with nothing found
All through a caller of the built package, which isn't committed.
- 6,000 random lyrics with picks at any byte, against a separate model of which picks are followed.
  Each was run again with the followed picks shuffled, and with the whole text twice, and was checked
  against rule 6.
- Picks at the largest and smallest numbers, at a word's edges, on a hyphen or a quote, in a label
  and on empty text.
- 30,000 sheets of labels, colons, asides and blank lines, with each kind of line break, against a
  separate model of recalls.
- 40,000 jumbles of words and marks, with an aside added at a word's edge. The only differences were
  bug 1 and the repeat marks above.
- Large input: a million repeated lines, a million brackets, 300,000 labels or asides, a word of
  200,000 accents, 500,000 picks, and extreme options. Nothing panicked. The slowest was 10 s, for
  31,000 copies of one word in lines of different lengths, which no song has.

## 2027-01-09, at 810fdc9
The code is as the review above found it, so its two bugs stand. This one looked at other tables and
languages, lists, options, choices, colors and the demo. One more bug was seen.

### Bug
1. **A table of more than 15 vowels can take minutes where a second would do.** The answers are right.
   - Input: the list and lyrics of test/large.stet, with the default options. The table is
     core/english.txt with `vowels a b c d e f g h i j k l m n o` as its first line. No word uses those.
   - Right answer: about the time that it takes with that line last, since the sounds, the lyric and
     the whole answer are the same. README.md offers tables "for any language", and gives 20 ms for
     10,000 lines. It speaks of rare vowels, but nothing tells a user that their number or order matters.
   - What it did, on four cores with AVX-512:

     | Lines | With that line last | With it first |
     |-|-|-|
     | 64 | 0.13 ms | 1.5 ms |
     | 10,000 | 27 ms | 6.4 s |
     | 40,000, which is 1.4 MB | 0.2 s | 104 s |

   - Five such vowels, for 20 in all, take a like text of 10,000 lines from 27 ms to 1.3 s.
   - It happens with no unused vowels too. Take 36 vowels, as for Mandarin's finals, none of them
     similar, and 3,000 words of one stressed syllable with no ending. 30,000 lines of eight random
     words take 43 s. With 15 vowels they take 0.24 s, and have more than twice the rhymes.

### For the owner to decide
These were all seen, and follow README.md or NOTES.md as they stand. None gives a warning. They use the
English table, the default options and CMU's pronunciations, with "read" and "lead" as in the ticket.
- **A new line's rhyme with a refrain is lost if the refrain was first sung far away.** Put five
  different lines of 20 words in all after `need`, and then the verse `read⏎need`. That verse is AB with
  no rhyme, though by itself it's a perfect AA. With `time` and `line⏎time` it's AA, but has no color.
  NOTES.md names the second case, and not the first.
- **A word can be settled for a rhyme that's then not sung.** In `read lead⏎need`, "read" is R EH1 D to
  suit "lead", which then becomes L IY1 D. So "read" has no rhyme, though its other pronunciation rhymes
  with both. README.md says that a word takes "the one that rhymes best nearby".
- **Some marks inside a word have it sung in pieces,** which rule 7 forbids and a later rule allows.
  `don′t⏎see`, with a prime, is AA by "t / see", where `don't⏎see` is AB. U+FF07 and U+201B do the
  same. A zero-width space or a left-to-right mark makes "to" and "night" of "tonight".
- **A heading for music with no words can bring back a verse.** As a sheet,
  `day⏎may⏎⏎[Solo]⏎⏎night⏎light⏎⏎[Solo]` has three verses, since the second solo recalls "night⏎light".
- **Colors that are 21 apart look the same.** `rgb_of` gives (255, 190, 229) for 2 and (255, 190, 233)
  for 23. A made-up song of 64 lines had 56 colors.

### What else was tried, with nothing found
All through a caller of the built package, or the demo. The caller isn't committed.
- 8,000 random languages against a separate model of rhymes, scores, choices and schemes, and against
  the first half of rule 6. It takes the program's side on bug 2 of the first review. They had IPA and
  SAMPA symbols, up to 34 vowels and 320 consonants, five scripts, scattered pronunciations, and options
  at their edges. So did 20 lyrics of 6,000 to 29,000 words, of which 11 were searched on several cores.
- 601 of those again under valgrind, which hides AVX-512.
- 6,000 damaged lists and tables. None panicked, and each list was refused at the right line or
  rightly accepted.
- 6,000 jumbles of words and marks, moved to other byte offsets and with their accents taken apart.
- Nearly every Unicode character, in and beside a word, and nearly every letter in a list's word.
- The demo on empty, missing, swapped, piped and Latin-1 files, and on a folder.
