// A map from numbers that aren't 0, for the inner loop of reading a list.

// It's kept so empty that a search seldom needs a second look.
internal type Codes { slots: List<Slot>, shift: Int where 0 <= it < 64, count: Size = 0 }

data Slot { code: u64 = 0, value: u32 = 0 }

internal fn Codes.new() -> Codes { Codes { slots: List.filled(256, Slot {}), shift: 56 } }

internal inline fn Codes.get(self, code: u64) -> u32? {
  var at = @home_of(code)
  loop {
    slot = @slots[at]
    if slot.code == 0 { return none }
    if slot.code == code { return slot.value }
    at = (at + 1) & (@slots.size - 1)
  }
}

internal fn Codes.add(edit self, code: u64, value: u32) {
  if 8 * @count >= @slots.size {
    slots = replace(edit @slots, List.filled(2 * @slots.size, Slot {}))
    @shift -= 1
    for slot in slots {
      if slot.code != 0 { @place(slot) }
    }
  }

  @place(Slot { code, value })
  @count += 1
}

fn Codes.place(edit self, slot: Slot) {
  var at = @home_of(slot.code)
  while @slots[at].code != 0 { at = (at + 1) & (@slots.size - 1) }
  @slots[at] = slot
}

fn Codes.home_of(self, code: u64) -> Int { Int((code *% 0x9e37_79b9_7f4a_7c15) >> @shift) }
