// Finds the rhymes in a lyric.

pub module

import ./core/dictionary
import ./core/problems
import ./core/sounds

pub type Sounds = sounds.Sounds
pub type Dictionary = dictionary.Dictionary
pub type ParseError = problems.ParseError
pub type Problem = problems.Problem
