# Notes

## Rules that must always hold
1. A span points at exactly the words that rhyme, in the text as I gave it, and never overlaps
   another span.
2. The fast scores, and the rhymes that they lead to, are exactly those of the plain version.
3. A word that isn't in my pronunciation list is reported, and is never part of a rhyme.
4. Each occurrence of a word is pronounced one way, in all of its rhymes and in the scheme.
5. Repeating a line or a chorus never adds a rhyme.
6. A perfect rhyme, a long chain or a rhyme that the scheme shows ends in one color on both sides,
   and a word that ends a rhyme always shares its color with one that it rhymes with.
7. A word is pronounced whole from my list or reported whole. It's never sung in pieces, except at
   its hyphens.
8. On a sheet, adding an aside before, between or after a sung line's words changes no rhyme, color,
   pronunciation, scheme or repeat, even just inside a quotation mark. Only positions move, and spans
   part around it. The one exception is an aside that parts a repeat mark from punctuation, as in
   "day x2(oh)!", which makes a mark of what was a word.
9. A sheet takes about as long as its stripped text.
10. Every pick is either followed, so that the answer gives its word that pronunciation, or listed as
    not followed. It's never both.
11. The order in which a table declares its vowels changes no answer.

## Other rules
These are the ones that neither SPEC.md nor README.md gives.

### Words
- A word is letters and digits, and accents count. `*` and `$` are letters wherever they stand, but a
  line with no real letter or digit, such as `* * *`, has no words.
- Between two letters or digits, a word may have one apostrophe, one hyphen, a run of any of
  `! # % & @ _`, or one full stop, alone or followed by one apostrophe. Anything else separates
  words, even a mixture of those, so "L.A.-based" is "L.A" and "based". A hyphenated word that isn't
  in the list is looked up by its parts.
- A closing full stop isn't part of a word. A word with a full stop inside it finds the entry that's
  spelled the same, or else the one that also has a closing full stop. So do `pronunciation_count`
  and a table's weak words. Any other entry that isn't a word, such as "mr." or "(paren", is
  accepted and never sung.
- The curly quotes ‘, ’ and ‛, the letter ʼ, the acute accent ´, the backtick, the prime ′ and the
  full-width ＇ are apostrophes, in a lyric and in a list.
- An apostrophe at a word's edge is part of it, so "thin'" isn't read as "thin". It's a quotation
  mark only if the list doesn't have the word with it, and it has a partner on the same line. The
  apostrophe of a listed word, such as "'cause", is no partner, and nor is one inside an aside. One
  that touches no word is a partner both to those before it and to those after it.
- Soft hyphens, joiners (U+200C, U+200D and U+2060) and direction marks (U+200E and U+200F) are passed
  over, wherever they are in a word. At either end of a lyric's line, sheet or not, they and
  zero-width spaces (U+200B) count as spaces. They still do after a repeat mark that only asides
  follow, so that adding an aside leaves it a mark (rule 8).
- Words are compared in Unicode's lower case. So "Maße" isn't "Masse", and "STRASSE" isn't "Straße".
  Turkish capitals aren't known: I is always i, and İ matches neither i nor ı. Nor does Unicode take
  `*` for a letter, so a Greek sigma beside one may be reported in its other form.

### Lines and verses
- A lyric's line ends at LF, CR LF or CR, and a list's or a table's at LF or CR LF. Other breaks, such
  as U+2028 or a vertical tab, are like spaces in a lyric. A lyric, a list or a table may begin with
  a byte order mark.
- Except on a sheet, a label is a whole line in one pair of square brackets, and words in parentheses
  are sung like any others, and can end a line.
- A label with no lines under it makes no verse, and one reaches over blank lines to name the next
  verse, if that has no label. A recall on a sheet is the exception to both.
- A line is a repeat if an earlier one has the same words in the same order, and a verse if an earlier
  one has the same lines. So a chorus with one line changed isn't a repeat, but its other lines are,
  and except on a sheet, an ad lib or a "(x2)" makes a new line whose rhymes count again. A repeated
  chorus is a verse of its own, with its own scheme. Repeated lines don't count toward the distance
  between two words or lines, except in a scheme.

### Pronunciations
- In choosing a pronunciation, an end rhyme beats an internal one. Then the higher mean score wins,
  then the nearer word, and then the pronunciation that's listed first. Only rhymes between single
  words are weighed, each by the fewest syllables that make it a rhyme. An earlier word is heard as
  it was settled, and a later one in any of its ways, unless it's picked.
- A pick may be at any byte of its word, but not the one after its end. Picks may come in any order,
  and several that agree may fall on one word. One that can't be followed is listed each time that
  it's given, even if its position or number is negative.

### Rhymes, schemes and colors
- An unknown word, or one with no vowel such as "hmm", breaks a chain.
- Lines of a verse that end in the same sounds, from the last word's last stress on, share a letter,
  even if it's the same word. Any other line takes the letter of its best rhyme within `line_reach`
  before it, and the nearest if there's a tie. That leaves out a rhyme whose two sounds each end two
  different words of the verse: "time, line, rhyme, mine" is ABAB.
- A looser near rhyme than those of rule 6 doesn't merge two colors. A word inside a chain keeps its
  own color if it also ends a rhyme. Rule 6 is about the rhymes that are returned, so "cold" and
  "gold" can differ inside "cold time" and "gold mine".
- Every color of `rgb_of` has a channel at 255 and none under 110. Consecutive ones differ by at least
  60 in some channel, and the first 360 are all different.

### Sheets
- Spaces and digits are those of any script, so a no-break space counts.
- Reading a line from the left, an aside runs from `(` or `[` to the bracket of that kind that
  balances it on that line. A bracket with no partner is punctuation.
- A repeat mark is `x`, `X` or `×` directly before or after digits, with a space, an aside or the
  line's edge on each side. A label's colon is none of those, though a mark may stand right before it
  inside the label, as in "Chorus x2:". A mark is an aside if no sung word follows it on its line. So
  the "x2" of "day x2!" is a word, until a space or an aside comes before the "!".
- An aside separates words as a space does. Its own words aren't among the song's, aren't reported as
  unknown, and don't count toward line ends, distances or repeats. A phrase that runs across one still
  goes from its first word to its last.
- A label's name is its text before any colon, ignoring case, spaces and asides, and a colon in an
  aside doesn't count. Asides may follow any label, but nothing inside one is among the song's asides.
- A line in square brackets is a label unless its name is empty, so `[x2]` is an aside. A line in
  round brackets, or one that closes with a colon, is a label if its name is a section word, with or
  without a number in digits after it. A label's range leaves out the brackets, or the closing colon
  and any leading spaces.
- A label recalls the latest earlier verse that has its name and has lines, in either of two cases:
  no sung line comes before the next label or the text's end, or a blank line comes before the next
  sung line and none came under that verse's own label. Any line that ends a verse by having no
  words counts as blank. The recall is a verse in its place, with its own label, and is marked as
  repeating the first verse with those lines. It adds no words, spans or rhymes, and doesn't name the
  next verse.
