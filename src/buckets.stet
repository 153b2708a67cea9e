// A counting sort, for keys that are few beside the items.

// The items whose key is k are those from ends[k - 1], or 0, up to ends[k].
pub type Buckets<T> { pub items: List<T>, ends: List<Size> }

// Sorts the items of all the lists, and keeps the order of those with the same key.
pub inline fn sort_into<T: Plain + Equal>(
  lists: [[T]],
  key_count: Size,
  key: fn(T) -> Int,
) -> Buckets<T> {
  claim every item in result.items {
    any items in lists { items.has(item) }
  }

  var ends = List.filled(key_count, Size(0)), total: Size = 0
  for items in lists {
    for item in items { ends[key(item)] += 1 }
  }

  for edit end in ends { (end, total) = (total, total + end) }
  some(filler) = lists.first_where(items => not items.is_empty())
    else return Buckets { items: [], ends }
  var sorted = List.filled(total, filler[0])
  for items in lists {
    for item in items {
      edit end = ends[key(item)]
      sorted[end] = item
      end += 1
    }
  }

  Buckets { items: sorted, ends }
}

pub fn Buckets.with_key<T>(self, key: Size) -> edit [T] {
  @items[(if key == 0 { 0 } else { @ends[key - 1] })..@ends[key]]
}

pub fn Buckets.empty<T>() -> Buckets<T> { Buckets { items: [], ends: [] } }
