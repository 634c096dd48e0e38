// What can be wrong with a table of sounds or a pronunciation list.

// `line` counts from 1.
pub data ParseError { line: Int, problem: Problem }

pub type Problem =
  | unknown_keyword(Text)
  | bad_percent(Text)
  | declared_twice(Text)
  | unknown_sound(Text)
  | not_a_vowel(Text)
  | not_a_consonant(Text)
  | missing_stress(Text)
  | too_few_sounds

ParseError is Shown {
  fn text(self) -> Text {
    reason: Text = match @problem {
      :unknown_keyword(word) =>
        "{word} isn't vowels, consonants, similar, droppable, weak or section"
      :bad_percent(word) => "{word} isn't a whole number from 0 to 100"
      :declared_twice(sound) => "{sound} has already been declared"
      :unknown_sound(sound) => "{sound} hasn't been declared as a vowel or a consonant"
      :not_a_vowel(sound) => "{sound} isn't a vowel"
      :not_a_consonant(sound) => "{sound} isn't a consonant"
      :missing_stress(sound) => "{sound} needs a stress of 0, 1 or 2 after it"
      :too_few_sounds => "there are too few sounds"
    }

    "line {@line}: {reason}"
  }
}
