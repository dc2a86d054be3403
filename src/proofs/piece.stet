// What a piece's bytes stand for, and why a Writer's stand for the errors that it was given.
part of piece

spec fn unpacked(rises: [u8], quantum: Int, k: Int) -> Int { read_on(rises, quantum, 0, 0, 0, k) }

// Reads until it's past the error at `k`. The rises so far add up to `error`, and `mask` has those
// that are left in the record for `group`.
spec fn read_on(rest: [u8], quantum: Int, group: Int, mask: u64, error: Int, k: Int) -> Int {
  decreases rest.size

  (number, size) = (leb128.first(rest), leb128.end(rest, 0))
  if size == 0 { return error }
  if mask == 0 {
    if size + 8 > rest.size { return error }
    return read_on(rest[size + 8..], quantum, group + number, rest.load_le64(size), error, k)
  }

  if k < group + masks.first_set_bit(mask) { return error }
  read_on(
    rest[size..],
    quantum,
    group,
    masks.clear_first_set_bit(mask),
    error + number * quantum,
    k,
  )
}

// Whether `errors` are the piece's first few, and reading on from `at` gives the others.
spec fn Piece.has_read(self, errors: [Int], at: Int, group: Int, mask: u64, error: Int) -> Bool {
  0 <= at <= @rises.size
    and (every k in 0..min(errors.size, @count) { errors[k] == @error(k) })
    and every k in errors.size..@count {
      unpacked(@rises, @quantum, k) == read_on(@rises[at..], @quantum, group, mask, error, k)
    }
}

// The error before this one, or the last if it's past the end. They rise from 0.
spec fn fine_before<T: Lane>(errors: [T], k: Int) -> Int {
  if min(k, errors.size) <= 0 { 0 } else { errors[min(k, errors.size) - 1].fine() }
}

spec data Sequel { bytes: List<u8>, k: Int }

// Whether, whatever follows these bytes, they give each error that's below `fine`, and leave a
// reader at `group`, `mask` and `fine` for the others.
spec fn leads_up_to<T: Lane>(
  bytes: [u8],
  group: Int,
  mask: u64,
  fine: Int,
  errors: [T],
  scale: Scale,
) -> Bool {
  opaque
  every sequel: Sequel { gives(bytes, sequel, group, mask, fine, errors, scale) }
}

spec fn gives<T: Lane>(
  bytes: [u8],
  sequel: Sequel,
  group: Int,
  mask: u64,
  fine: Int,
  errors: [T],
  scale: Scale,
) -> Bool {
  k = sequel.k
  k < 0
    or unpacked(bytes + sequel.bytes, scale.quantum, k)
      == if k < errors.size and errors[k].fine() < fine {
        scale.exact(errors[k].fine())
      } else {
        read_on(sequel.bytes, scale.quantum, group, mask, scale.exact(fine), k)
      }
}

proof fn with_sequel<T: Lane>(
  bytes: [u8],
  sequel: Sequel,
  group: Int,
  mask: u64,
  fine: Int,
  errors: [T],
  scale: Scale,
) {
  require leads_up_to(bytes, group, mask, fine, errors, scale)
  claim gives(bytes, sequel, group, mask, fine, errors, scale)
}

proof fn wrote_header<T: Lane>(
  earlier: [u8],
  bytes: [u8],
  group: Size,
  start: Size,
  mask: u64,
  fine: Int,
  errors: [T],
  scale: Scale,
) {
  require leads_up_to(earlier, group, 0, fine, errors, scale) and group <= start
  require bytes.size >= 8 and bytes[..bytes.size - 8] == earlier + leb128.encoding(start - group)
  require bytes.load_le64(bytes.size - 8) == mask
  claim leads_up_to(bytes, start, mask, fine, errors, scale)

  prove every sequel: Sequel { gives(bytes, sequel, start, mask, fine, errors, scale) } by {
    rest = bytes[earlier.size..] + sequel.bytes
    with_sequel(earlier, Sequel { bytes: rest, k: sequel.k }, group, 0, fine, errors, scale)
  }
}

proof fn wrote_rise<T: Lane>(
  bytes: [u8],
  group: Size,
  mask: u64,
  rise: Int,
  errors: [T],
  scale: Scale,
) {
  spec at = group + masks.first_set_bit(mask)
  spec (before, fine) = (fine_before(errors, at), fine_before(errors, at + 1))

  require mask != 0 and at < errors.size and can_be_written(errors, scale)
  require leads_up_to(bytes, group, mask, before, errors, scale)
  require before < fine and rise == (fine - before) >> scale.fraction_bits()

  claim rise >= 0
    and leads_up_to(
      bytes + leb128.encoding(rise),
      group,
      masks.clear_first_set_bit(mask),
      fine,
      errors,
      scale,
    )

  wholes_subtract(scale, fine, before)
  (number, left) = (leb128.encoding(rise), masks.clear_first_set_bit(mask))
  prove every sequel: Sequel {
    gives(bytes + number, sequel, group, left, fine, errors, scale)
  } by {
    rest = number + sequel.bytes
    with_sequel(bytes, Sequel { bytes: rest, k: sequel.k }, group, mask, before, errors, scale)
  }
}

proof fn reads_back<T: Lane>(bytes: [u8], group: Int, errors: [T], scale: Scale) {
  spec last = fine_before(errors, errors.size)

  require can_be_written(errors, scale) and leads_up_to(bytes, group, 0, last, errors, scale)

  claim every k in 0..errors.size {
    unpacked(bytes, scale.quantum, k) == scale.exact(errors[k].fine())
      and scale.exact(errors[k].fine()) >= 0
  } by {
    with_sequel(bytes, Sequel { bytes: [], k }, group, 0, last, errors, scale)
    unfold scale.exact(errors[k].fine())
  }
}
