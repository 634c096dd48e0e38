// Scores every pair of a lyric's different syllables, one at a time.

import ./dictionary { Dictionary, Syllable }
import ./scores { Points }

pub type Grid { kinds: List<Size>, points: List<List<Points>> }

pub fn Grid.new(syllables: [Syllable], dictionary: Dictionary) -> Grid {
  var numbers = Map<Syllable, Size>(), kinds = List<Size>()
  for syllable in syllables { kinds.push(numbers.get_or_insert(syllable, numbers.size)) }
  different = numbers.keys()
  Grid { kinds, points: different.map(a => different.map(b => scores.score(a, b, dictionary))) }
}

pub fn Grid.score(self, earlier: Size, later: Size) -> Points {
  @points[@kinds[later]][@kinds[earlier]]
}
