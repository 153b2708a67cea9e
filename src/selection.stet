// The samples whose match lists are wanted.
import system
import ./names { Names }
import ./panel { Pair }

// `named` is in the order given, and may have repeats. If it's empty, every pair is wanted.
pub type Selection { pub readonly named: List<u32>, first_places: Map<u32, Size> }
  claim every sample: u32 { @first_places.get(sample) == @named.find(sample) }

pub data UnknownNames { names: Set<Text> }

spec fn is_in(pair: Pair, sample: u32) -> Bool { sample == pair.first or sample == pair.second }

pub fn Selection.everyone() -> Selection { Selection.of([]) }

pub fn Selection.of(named: [u32]) -> Selection {
  claim result.named == named

  var first_places = Map<u32, Size>()
  for at, sample in named {
    if not first_places.has(sample) { first_places[sample] = at }
  }

  Selection { named, first_places }
}

// Fails with every name that no sample has.
pub fn Selection.by_name(names: Names, wanted: [Text]) -> Selection {
  claim if succeeds { result.named.size == wanted.size }
  claim if succeeds {
    every at, name in wanted { names.find(system.raw_name_bytes(name)) == result.named[at] }
  }

  var named = List<u32>(), unknown = Set<Text>()
  for name in wanted {
    match names.find(system.raw_name_bytes(name)) {
      some(sample) => named.push(sample)
      none => unknown.add(name)
    }
  }

  if not unknown.is_empty() { fail UnknownNames { names: unknown } }
  Selection.of(named)
}

pub fn Selection.has(self, pair: Pair) -> Bool {
  claim result == (@named.size == 0 or any sample in @named { is_in(pair, sample) })

  @named.is_empty() or @first_places.has(pair.first) or @first_places.has(pair.second)
}

pub fn Selection.has_sample(self, sample: Int) -> Bool {
  claim result == (@named.size == 0 or any it in @named { it == sample })

  @named.is_empty() or (u32.of(sample) is some(it) and @first_places.has(it))
}

// A pair has just one row, so that's listed under the first name that it has.
pub fn Selection.group(self, pair: Pair) -> Size {
  claim result == @named.size or (result < @named.size and is_in(pair, @named[result]))
  claim every at in 0..result { not is_in(pair, @named[at]) }

  min(@place(pair.first), @place(pair.second))
}

// A sample that isn't named comes after all that are.
fn Selection.place(self, sample: u32) -> Size { @first_places.get(sample) else @named.size }
