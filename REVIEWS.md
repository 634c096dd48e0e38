# Reviews

## 2027-01-09, at c33c989
Two bugs were seen. The cases use the English table, the default options and this list. ⏎ is a line
break.

```text
be B IY1
city S IH1 T IY0
cold K OW1 L D
day D EY1
eternity IH0 T ER1 N IH0 T IY0
gold G OW1 L D
light L AY1 T
may M EY1
night N AY1 T
```

### Bugs
1. **An aside just inside an opening single quote loses the line's end rhyme.**
   - Input, as a sheet: `'(oh) cold night'⏎gold light`. Curly quotes do the same.
   - Right answer: that of `'cold night'⏎gold light`, which is AA, with "cold night / gold light"
     scoring 200 and no unknown words. By rule 8 of NOTES.md, an aside before a line's words changes
     no rhyme or scheme. `(oh) 'cold night'` and `'cold night (oh)'` do get that answer.
   - What it did: the scheme is ?A, `night'` is reported as unknown, and the only rhyme is "cold /
     gold". A repeat is lost too: `'cold night'⏎'(oh) cold night'` is A? and not Aa.
   - Punctuation there does the same, sheet or not: `'...cold night'` and `‘“Cold” night’` report
     `night'`, though its quote has a partner on the line. `'cold night...'` is read rightly.
2. **Between line ends, one stress isn't enough for a rhyme of two syllables.** This is silent.
   - Input: `city⏎eternity`.
   - Right answer: AA, with one end rhyme of two syllables that scores 185. The pairs score 85 and
     100, and README.md says that a chain starts on stressed syllables, "though between line ends one
     stress is enough". It gives no limit on that chain's length, and nor does NOTES.md.
   - What it did: AB, with no rhyme and no span. `be⏎eternity` is AA, on one stress and only 85.
   - tests/plain.tests has the program's reading. If the owner meant that exception for one syllable
     alone, then it's README.md that's wrong.

### For the owner to decide
These were all seen, and follow README.md or NOTES.md as they stand. The first three give no warning.
- **A pick in a repeated line changes the first appearance too,** so it can remove a rhyme in a verse
  that nobody clicked. With the ticket's "read", and "i", "bed" and "need" listed,
  `i read⏎bed⏎⏎i read⏎need` is AA and AB. With the pick (15, 1) it's AB and AA.
- **Some headings on a sheet are passed over, and their verses run together.**
  `day⏎may⏎[Hook] (x2):⏎night⏎light` is one verse, AABB, though `[Hook]: (x2)` and `Hook (x2):` are
  labels. `[Hook] :` is passed over too, and so is `[Hook]` with a zero-width space after it.
  README.md names only `[Chorus] - x2`.
- **Some lines are taken for labels.** A transcriber's `[?]` on its own line splits its verse in
  two. On a sheet, the words of `Hook: I told:` are neither sung nor reported.
- **A repeat mark that touches punctuation is sung,** as in `[Hook]:x2`, `[Hook] x2:` and `light x2.`,
  and its line gets a `?`. Adding an aside, as in `light x2(oh).`, then changes the scheme. NOTES.md
  allows that under repeat marks, but rule 8 doesn't.
- **Single quotes around two lines** make their first and last words unknown: `'cold⏎night'⏎light` is
  ??A.

### What else was tried, with nothing found
All through a caller of the built package, which isn't committed.
- 6,000 random lyrics with picks at any byte, against a separate model of which picks are followed.
  Each was run again with the followed picks shuffled, and with the whole text twice, and was checked
  against rule 6.
- Picks at the largest and smallest numbers, at a word's edges, on a hyphen or a quote, in a label
  and on empty text.
- 30,000 sheets of labels, colons, asides and blank lines, with each kind of line break, against a
  separate model of recalls.
- 40,000 jumbles of words and marks, with an aside added at a word's edge. The only differences were
  bug 1 and the repeat marks above.
- Large input: a million repeated lines, a million brackets, 300,000 labels or asides, a word of
  200,000 accents, 500,000 picks, and extreme options. Nothing panicked. The slowest was 10 s, for
  31,000 copies of one word in lines of different lengths, which no song has.
