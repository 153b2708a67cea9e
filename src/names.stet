// The chromosomes' names, by sample number. No two are the same.

// A name up to this long is copied in one move.
const short_name = 16

// The names lie end to end, each from its offset up to the next, so that they stay in the cache
// while rows are printed. `index` is for looking one up.
pub type Names { bytes: List<u8>, offsets: List<Size>, index: Set<Text> }
  claim @offsets.size == @index.size + 1 and @offsets[@index.size] == @bytes.size
  claim every sample, name in @index.keys() {
    @offsets[sample] <= @offsets[sample + 1] <= @bytes.size
      and @bytes[@offsets[sample]..@offsets[sample + 1]] == name.bytes
  }

pub fn Names.new() -> Names { Names { bytes: [], offsets: [0], index: Set() } }

pub fn Names.count(self) -> Size { @index.size }

// Gives the next sample this name. Returns false, and does nothing, if an earlier one has it.
pub fn Names.add(edit self, name: Str) -> Bool {
  if not @index.add(name) { return false }
  @bytes.extend(name)
  @offsets.push(@bytes.size)
  true
}

// Returns the sample that has this name.
pub fn Names.find(self, name: [u8]) -> u32? { u32(try @index.position(try name.utf8())) }

// Appends the sample's name to `text`.
pub inline fn Names.write(self, sample: Size, edit text: List<u8>) {
  (from, to) = (@offsets[sample], @offsets[sample + 1])
  if to - from <= short_name and from + short_name <= @bytes.size {
    size = text.size + to - from
    text.extend(@bytes[from..from + short_name])
    text.truncate(size)
  } else {
    text.extend(@bytes[from..to])
  }
}
