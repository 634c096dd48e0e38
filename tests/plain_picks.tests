// The plain version of following picks, from the words of README.md and NOTES.md.

import rhymes { Pick, Range }
import ./plain { as_plain, plain_rhymes }
import ./plain_choices { Place, plain_choices }
import ./plain_schemes { plain_schemes, schemes_of }
import ./worlds { World }

// Returns what's picked, and the picks that can't be followed. `ranges` says where each word is.
fn plain_picks(world: World, ranges: [Range], picks: [Pick]) -> (Map<Place, Int>, List<Pick>) {
  places = world.lines.flat_map(line => List.filled_by(line.size, at => Place { line, at }))
  var picked = Map<Place, Int>(), listed = List<Pick>()
  for pick in picks {
    word = ranges.find_where(range => range.start <= pick.position < range.end) else {
      listed.push(pick)
      continue
    }

    place = places[word]
    count = world.vocabulary[place.line[place.at]].pronunciations.size
    is_set_otherwise = picked.get(place) is some(number) and number != pick.pronunciation
    if 0 <= pick.pronunciation < count and not is_set_otherwise {
      picked[place] = pick.pronunciation
    } else {
      listed.push(pick)
    }
  }

  (picked, listed)
}

test "with picks, the pronunciations, rhymes and schemes are the plain version's" (seed: u64) {
  set_time_limit(120s)
  world = World.new(seed)
  written = world.write(seed)
  picks = world.any_picks(written, seed)
  song = world.highlight(written.text, picks)
  (picked, listed) = plain_picks(world, written.ranges, picks)
  choices = plain_choices(world, picked)
  expect song.unfollowed_picks == listed
  expect song.words.map(word => word.pronunciation.map(n => Int(n))) == choices
  expect song.rhymes.map(as_plain) == plain_rhymes(world, choices)
  expect schemes_of(song) == plain_schemes(world, choices)
}
