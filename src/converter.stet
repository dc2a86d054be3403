// Turns a capture's text into the packed form of the samples that are judged. It reads the lines,
// picks the span, fills in missed readings and packs the result, a chunk at a time.
import error
import tasks
import ./gaps { Filler, Gaps }
import ./helpers
import ./packed_samples { Packer }
import ./sample_file { Batch, Reader }
import ./span { Places }
import ./units { Phase, Spread, Unit }

// `batch` and `samples` are only kept for their memory.
pub type Converter {
  reader: Reader,
  places: Places,
  filler: Filler = Filler(),
  packer: Packer = Packer(),
  batch: Batch = Batch {},
  samples: List<Phase> = [],
}

pub fn Converter.new(unit: Unit, places: Places = Places {}) -> Converter {
  Converter { reader: Reader(unit), places }
}

// Takes the next chunk, or none at the end, and writes the packed form's next bytes.
pub fn Converter.next(edit self, chunk: [u8]?, write: fn(take List<u8>) fails error.Error) {
  start = @reader.count
  @batch.clear()
  if chunk is some(bytes) { @reader.add(bytes, edit @batch) } else { @reader.finish(edit @batch) }

  // The span is picked first, so that no reading outside it is used to fill a run.
  @samples.clear()
  @batch.each_stretch((offset, stretch) => {
    readings = @places.in_batch(stretch, start + offset)
    if readings.is_empty() { return }
    while not @filler.add(max(start + offset, @places.first), readings, edit @samples) {
      write(@packer.add(@samples))
      @samples.clear()

      // A write needn't wait, and a long run would hold up the other requests on this core.
      if not tasks.yield_now() { fail helpers.interrupted() }
    }
  })

  write(@packer.add(@samples))
}

// The packed form's last bytes. Call this at the file's end, if the span has a reading.
pub fn Converter.last_bytes(self) -> List<u8> { @packer.finish() }

pub fn Converter.has_seen_nan(self) -> Bool { @reader.missed > 0 }

// How many samples a capture has, and how far apart the highest and lowest that are judged are.
pub data Tally { in_file: Size, judged: Size, spread: Spread }

pub fn Converter.tally(self) -> Tally {
  Tally { in_file: @reader.count, judged: @packer.count(), spread: @packer.spread() }
}

// Call this at the file's end, if the span has a reading.
pub fn Converter.gaps(self) -> Gaps {
  Gaps {
    skipped: @filler.first - @places.first,
    filled: @filler.filled,
    left_out: @places.count_in(@reader.count) - @packer.count(),
  }
}
