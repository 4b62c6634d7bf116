// How a number that's kept in some of a lane's bits changes, and what that leaves alone.
part of counts

type Shift = Int where 0 <= it < 64

spec fn most(bits: Width) -> Int {
  opaque

  claim result >= 1

  (1 << bits) - 1
}

spec fn field(lane: u64, shift: Shift, bits: Width) -> Int {
  opaque

  claim 0 <= result <= most(bits)

  Int((lane >> shift) & ((u64(1) << bits) - 1))
}

spec fn covers(cell: Cell, size: CellSize, lane: Int, bit: Int) -> Bool {
  cell / 64 == lane and cell % 64 <= bit < cell % 64 + width(cell, size)
}

// Whether two lanes are the same outside one field.
spec fn agree_outside(a: u64, b: u64, shift: Shift, bits: Width) -> Bool {
  (every bit in 0..64 {
    shift <= bit < shift + bits or has_bit(a, bit) == has_bit(b, bit)
  })
    and every start: Shift {
      every size: Width {
        if start + size <= shift or shift + bits <= start {
          field(a, start, size) == field(b, start, size)
        }
      }
    }
}

spec fn differ_within(a: u64, b: u64, shift: Shift, bits: Width) -> Bool {
  ((a ^ b) & ~(((u64(1) << bits) - 1) <<% shift)) == 0
}

proof fn same_field(a: u64, b: u64, shift: Shift, bits: Width, start: Shift, size: Width) {
  require differ_within(a, b, shift, bits), start + size <= shift or shift + bits <= start
  claim ((a >> start) & ((u64(1) << size) - 1)) == ((b >> start) & ((u64(1) << size) - 1)) by bits
}

proof fn stays_within(a: u64, b: u64, shift: Shift, bits: Width) {
  require differ_within(a, b, shift, bits)
  claim agree_outside(a, b, shift, bits)

  prove every start: Shift {
    every size: Width {
      if start + size <= shift or shift + bits <= start {
        field(a, start, size) == field(b, start, size)
      }
    }
  } by {
    same_field(a, b, shift, bits, start, size)
  }
}

proof fn adds_one(lane: u64, shift: Shift, bits: Width) {
  require shift + bits <= 64 and field(lane, shift, bits) < most(bits)

  spec sum = lane +% (u64(1) << shift)
  claim sum == lane + (1 << shift) and field(sum, shift, bits) == field(lane, shift, bits) + 1
  claim agree_outside(lane, sum, shift, bits)

  stays_within(lane, lane +% (u64(1) << shift), shift, bits)
}

proof fn takes_one(lane: u64, shift: Shift, bits: Width) {
  require shift + bits <= 64 and field(lane, shift, bits) > 0

  spec rest = lane -% (u64(1) << shift)
  claim rest == lane - (1 << shift) and field(rest, shift, bits) == field(lane, shift, bits) - 1
  claim agree_outside(lane, rest, shift, bits)
  claim field(rest, shift, bits) > 0 or every bit in shift..shift + bits { not has_bit(rest, bit) }

  stays_within(lane, lane -% (u64(1) << shift), shift, bits)
}
