// Gives each line of a verse its letter. Every verse starts again from A.

import ./lyric { Line, Lyric, are_cut_like }
import ./originals { Originals, mixed }
import ./runs { Follower, Stage }
import ./syllables { Syllable, is_stressed, silence, unstressed }

// How a line ends. Its `sound` is the first line that ends in the same one, and such lines always
// share a letter. `entry` is 0 if the last word is unknown.
data LineEnd { slot: u32, entry: u32, last: Syllable, sound: u32 }

// What's known of a sound in the verse that's being lettered. It has its own rhyme if two different
// words end in it.
data EndSound { entry: u32 = 0, has_own_rhyme: Bool = false, letter: Size? = none }

// A group is the line ends that share a verse and a letter, so a refrain can be in several. Each
// slot's are in a linked list, from the highest number down. Member 0 ends every list.
internal type Groups { heads: List<u32>, members: List<Member> }

data Member { group: u32 = 0, next: u32 = 0 }

fn Groups.new(slot_count: Size, line_count: Size) -> Groups {
  var members = List<Member>()
  members.reserve_exact(line_count + 1)
  members.push(Member {})
  Groups { heads: List.filled(slot_count, u32(0)), members }
}

// Groups are numbered from 1, and a later verse's have higher numbers.
fn Groups.add(edit self, slot: u32, group: u32) {
  @members.push(Member { group, next: @heads[slot] })
  @heads[slot] = u32(@members.size - 1)
}

// Says whether any verse gives these two slots' lines the same letter.
internal inline fn Groups.share_a_letter(self, slot: u32, other: u32) -> Bool {
  var a = @members[@heads[slot]], b = @members[@heads[other]]
  while min(a.group, b.group) != 0 {
    if a.group == b.group { return true }
    if a.group > b.group { a = @members[a.next] } else { b = @members[b.next] }
  }

  false
}

// Fills in the lyric's letters and schemes.
internal fn add_schemes(edit lyric: Lyric, stage: Stage) -> Groups {
  claim lyric.is_cut_like(old lyric)

  ends = ends_of(lyric.lines, stage.slots.line_ends, stage)
  var sounds = List.filled(ends.size, EndSound {}), last_sung_in = List.filled(ends.size, -1)
  var groups = Groups.new(stage.slots.words.size, ends.size)
  for index in 0..lyric.verses.size {
    (start, end) = (lyric.verses[index].lines.start, lyric.verses[index].lines.end)
    if lyric.verses[index].repeat_of is some(original) {
      lyric.verses[index].scheme = copy lyric.verses[original].scheme
      first = lyric.verses[original].lines.start
      for at in 0..end - start {
        lyric.lines[start + at].letter = lyric.lines[first + at].letter
      }

      continue
    }

    add_letters(edit lyric.lines[start..end], ends[start..end], edit sounds, stage)
    edit scheme = lyric.verses[index].scheme
    scheme.reserve(end - start)
    for at in start..end {
      line = lyric.lines[at]
      spell(
        edit scheme,
        line.letter,
        replace(edit last_sung_in[line.repeat_of else at], index) != index,
      )
      if line.letter is some(letter) { groups.add(ends[at].slot, u32(start + letter + 1)) }
    }
  }

  groups
}

// A line takes the letter of the first that ends in the same sound. Failing that, it takes the
// letter of its best rhyme within reach. But two sounds that each make a rhyme of their own are
// kept apart, so that "time, line, rhyme, mine" is ABAB.
fn add_letters(edit lines: [Line], ends: [LineEnd], edit sounds: [EndSound], stage: Stage) {
  claim are_cut_like(lines, old lines)

  for end in ends { sounds[end.sound] = EndSound { entry: end.entry } }
  for end in ends {
    sounds[end.sound].has_own_rhyme |= end.entry != sounds[end.sound].entry
  }

  var letter_count: Size = 0, follower = Follower.new()
  for at, end in ends {
    if end.entry == 0 { continue }

    sound = sounds[end.sound]
    var letter = sound.letter, best = 1
    if letter is none {
      for other in max(0, at - stage.options.line_reach)..at {
        if stage.scorer.score(ends[other].last, end.last) < stage.options.min_pair_score {
          continue
        }

        // A repeated line's slot is its original's, so either slot may be the earlier one.
        (a, b) = (min(end.slot, ends[other].slot), max(end.slot, ends[other].slot))
        total = follower.follow(a, b, stage).total
        if total < best or (sound.has_own_rhyme and sounds[ends[other].sound].has_own_rhyme) {
          continue
        }

        (letter, best) = (lines[other].letter, total)
      }
    }

    chosen = letter else letter_count
    letter_count = max(letter_count, chosen + 1)
    sounds[end.sound].letter = chosen
    lines[at].letter = chosen
  }
}

// Adds a letter to a scheme such as "ABAB". After Z come A1, B1 and so on. A line that has already
// been sung in this verse is in lower case, and one whose last word is unknown is a question mark.
fn spell(edit scheme: Text, letter: Size?, is_new: Bool) {
  number = letter else return scheme.push('?')
  scheme.push(u8(Int(if is_new { 'A' } else { 'a' }) + number % 26))
  if number >= 26 { scheme.add_int(number / 26) }
}

fn ends_of(lines: [Line], line_ends: [u32], stage: Stage) -> List<LineEnd> {
  var ends = List<LineEnd>(), originals = Originals.new(line_ends.size), heard: Size = 0
  ends.reserve(lines.size)
  for at, line in lines {
    if line.repeat_of is some(original) {
      ends.push(ends[original])
      continue
    }

    slot = line_ends[heard]
    heard += 1
    entry = stage.slots.entries[slot]
    part = rhyming_part_of(slot, stage)

    // A word with no vowel only sounds like itself.
    var hash = mixed(1, if part.is_empty() { entry } else { 0 })
    for syllable in part { hash = mixed(hash, unstressed(syllable)) }
    same = originals.find_or_add(at, hash, other => {
      sound_alike(part, rhyming_part_of(ends[other].slot, stage))
        and (entry == ends[other].entry or not part.is_empty())
    })

    ends.push(LineEnd { slot, entry, last: part.last() else silence, sound: u32(same else at) })
  }

  ends
}

// Returns a word's syllables from its last stress on, or all of them if it has none.
fn rhyming_part_of(slot: u32, stage: Stage) -> [Syllable] {
  (beats, owners) = (stage.track.beats[..], stage.track.owners[..])
  end = Int(stage.track.last_beats[slot]) + 1
  var start = end
  while beats[start - 1] != silence and owners[start - 1] == slot {
    start -= 1
    if is_stressed(beats[start]) { break }
  }

  beats[start..end]
}

fn sound_alike(a: [Syllable], b: [Syllable]) -> Bool {
  if a.size != b.size { return false }
  for at, syllable in a {
    if unstressed(syllable) != unstressed(b[at]) { return false }
  }

  true
}
