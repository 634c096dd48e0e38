// What the vector code knows of a syllable, which is its nucleus and the class of its ending.

import ./syllables { Nucleus, Syllable, ending_of, nucleus_count, nucleus_of, rare_ending }

// Each common ending is a class of its own, and the rare ones share the last.
internal const ending_class_count = rare_ending + 1

internal type EndingClass = u8 where it < ending_class_count

internal fn ending_class(syllable: Syllable) -> EndingClass {
  EndingClass(min(ending_of(syllable), rare_ending))
}

// A rare vowel is always kept with a rare ending, so this is false for both.
internal spec fn is_common(syllable: Syllable) -> Bool { ending_of(syllable) < rare_ending }

internal data Kind { nucleus: Nucleus, ending: EndingClass }

internal spec fn kind_of(syllable: Syllable) -> Kind {
  Kind { nucleus: nucleus_of(syllable), ending: ending_class(syllable) }
}

// A kind as one number, with its nucleus above its ending, so that it can index a list.
internal type PackedKind = u16 where it < nucleus_count * ending_class_count

internal inline fn packed(nucleus: Nucleus, ending: EndingClass) -> PackedKind {
  PackedKind(u16(nucleus) * ending_class_count + ending)
}

// Every packed kind whose nucleus is at most `highest` is below this.
internal inline fn packed_limit(highest: Nucleus) -> Size {
  (Int(highest) + 1) * ending_class_count
}

// These two return indexes, since narrowing them to bytes slows the grid's inner loop.
internal inline fn nucleus_in(kind: PackedKind) -> Size { kind / ending_class_count }

internal inline fn ending_in(kind: PackedKind) -> Size { kind % ending_class_count }

// The same two for claims, so that they share no slip with the code.
internal spec fn unpacked(kind: PackedKind) -> Kind {
  Kind {
    nucleus: Nucleus(kind / ending_class_count),
    ending: EndingClass(kind % ending_class_count),
  }
}
