// Going through the bits of a mask.
import masks

// The positions of a mask's set bits, lowest first. An invariant can ask which are `left`.
pub data SetBits { left: u64 }

pub inline fn set_bits(mask: u64) -> SetBits { SetBits { left: mask } }

pub SetBits is Iterator {
  inline fn next(edit self) -> masks.Lane64? {
    if @left == 0 { return none }
    first = masks.first_set_bit(@left)
    @left = masks.clear_first_set_bit(@left)
    first
  }
}

expect set_bits(0).list() == []
expect set_bits(0x8000_0000_0000_0005).list() == [0, 2, 63]
