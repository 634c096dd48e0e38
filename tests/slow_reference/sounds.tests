// The sounds of a language, and how alike they are. The table has to be valid.

import ./spelling

pub type Percent = Int where 0 <= it <= 100

// A vowel or a consonant, numbered in the order that they were declared.
pub type Phone = u32

pub type Sounds {
  phones: Map<Text, Phone> = Map(),
  traits: List<Traits> = [],
  pub readonly weak_words: Set<Text> = Set(),
  pub readonly section_words: Set<Text> = Set(),
}

// `likeness` has an item for every phone.
type Traits { is_vowel: Bool, likeness: List<Percent>, if_dropped: Percent = 0 }

pub fn Sounds.parse(text: Str) -> Sounds {
  var sounds = Sounds {}
  for line in text.lines() {
    fields = line.cut('#').0.words().list()
    if not fields.is_empty() { sounds.add_line(fields[0], fields[1..]) }
  }

  sounds
}

fn Sounds.add_line(edit self, keyword: Str, fields: [Str]) {
  match keyword {
    "vowels" | "consonants" => for name in fields { @declare(name, keyword == "vowels") }
    "weak" => for word in fields { @weak_words.add(spelling.key(word)) }
    "section" => for word in fields { @section_words.add(spelling.key(word)) }
    else => {
      percent = fields[0].to_int() else panic("the table is valid")
      group = fields[1..].map(name => @phones[name])
      for a in group {
        edit traits = @traits[a]
        if keyword == "droppable" {
          traits.if_dropped = max(traits.if_dropped, percent)
        } else {
          for b in group { traits.likeness[b] = max(traits.likeness[b], percent) }
        }
      }
    }
  }
}

fn Sounds.declare(edit self, name: Str, is_vowel: Bool) {
  @phones[name] = Phone(@traits.size)
  for edit other in @traits { other.likeness.push(0) }

  var likeness = List<Percent>.filled(@traits.size, 0)
  likeness.push(100)
  @traits.push(Traits { is_vowel, likeness })
}

pub fn Sounds.find(self, name: Str) -> Phone? { @phones.get(name) }

pub fn Sounds.is_vowel(self, phone: Phone) -> Bool { @traits[phone].is_vowel }

pub fn Sounds.likeness(self, a: Phone, b: Phone) -> Percent { @traits[a].likeness[b] }

// Says how alike two runs of consonants are. They're paired off in order, in the best way. Each
// consonant earns its likeness to its partner, or its droppable figure if it has none, and the
// result is the mean, rounded down.
pub fn Sounds.ending_likeness(self, a: [Phone], b: [Phone]) -> Percent {
  if a == b { return 100 }

  // best[k] is the most that b[..k] and the part of a that's been read can earn.
  var best = List.filled(b.size + 1, 0)
  for k, y in b { best[k + 1] = best[k] + @traits[y].if_dropped }
  for x in a {
    traits = @traits[x]
    var diagonal = best[0]
    best[0] += traits.if_dropped
    for k, y in b {
      paired = diagonal + 2 * traits.likeness[y]
      diagonal = best[k + 1]
      best[k + 1] = max(paired, max(diagonal + traits.if_dropped, best[k] + @traits[y].if_dropped))
    }
  }

  best[b.size] / (a.size + b.size)
}
