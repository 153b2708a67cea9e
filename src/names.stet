// The chromosomes' names, by sample number. They lie end to end, so that they stay in the cache
// while rows are printed.

// A name up to this long is copied in one move.
const short_name = 16

// The name of a sample is from its offset up to the next.
pub type Names { bytes: List<u8>, offsets: List<Size> }

pub fn Names.new() -> Names { Names { bytes: [], offsets: [0] } }

pub fn Names.count(self) -> Size { @offsets.size - 1 }

pub fn Names.add(edit self, name: Str) {
  @bytes.extend(name)
  @offsets.push(@bytes.size)
}

// Appends the sample's name to `text`.
pub inline fn Names.write(self, sample: Size, edit text: List<u8>) {
  (from, to) = (@offsets[sample], @offsets[sample + 1])
  if to - from <= short_name and from + short_name <= @bytes.size {
    size = text.size + to - from
    text.extend(@bytes[from..from + short_name])
    text.truncate(size)
  } else {
    text.extend(@bytes[from..to])
  }
}
