# Notes

## Open questions
SPEC.md is a brief, so these were decided without the owner.
- **Does a chain run on over a line break?** "Chains across lines" is taken to mean that a phrase
  in one line matches a phrase in another. Each phrase stays inside its own line.
- **How is a repeated chorus "treated separately"?** It's a verse of its own, with its own scheme,
  and it says which verse it repeats. It has the colors of its first appearance, and adds no rhymes.
- **Can a span cover part of a word?** No. A pronunciation list doesn't say which letters make which
  syllable, so that would be a guess. A rhyme says how many syllables it has.

## Rules that must always hold
1. A span points at exactly the words that rhyme, in the text as I gave it, and never overlaps
   another span.
2. The fast scores, and the rhymes that they lead to, are exactly those of the plain version.
3. A word that isn't in my pronunciation list is reported, and is never part of a rhyme.
4. Each occurrence of a word is pronounced one way, in all of its rhymes and in the scheme.
5. Repeating a line or a chorus never adds a rhyme.
6. A perfect rhyme, a long chain or a rhyme that the scheme shows ends in one color on both sides,
   and a word that ends a rhyme always shares its color with one that it rhymes with.
