// A counting sort, for keys that are few beside the items.
part proofs/buckets

// The items whose key is k are those from ends[k - 1], or 0, up to ends[k].
pub type Buckets<T> { pub items: List<T>, pub readonly ends: List<Size> }

pub fn Buckets.empty<T>() -> Buckets<T> { Buckets { items: [], ends: [] } }

pub spec fn joined<T: Exact>(lists: [[T]]) -> [T] { lists.flat_map(items => items) }

// Each bucket has just the items with its key, and together they're all of `items`.
pub spec fn is_bucketed<T: Exact>(items: [T], ends: [Size], key: fn(T) -> Int) -> Bool {
  (every k in 0..ends.size { begin_of(ends, k) <= ends[k] <= items.size })
    and (every at, item in items {
      0 <= key(item) < ends.size and begin_of(ends, key(item)) <= at < ends[key(item)]
    })
    and every k in 0..ends.size {
      every at in begin_of(ends, k)..ends[k] { key(items[at]) == k }
    }
}

pub spec fn begin_of(ends: [Size], key: Int) -> Int {
  if 0 < key <= ends.size { ends[key - 1] } else { 0 }
}

// Sorts the items of all the lists, and keeps the order of those with the same key.
pub inline fn sort_into<T: Plain + Equal>(
  lists: [[T]],
  key_count: Size,
  key: fn(T) -> Int,
) -> Buckets<T> {
  claim is_permutation(result.items, joined(lists))
  claim result.ends.size == key_count and is_bucketed(result.items, result.ends, key)

  spec all = joined(lists)
  var ends = List.filled(key_count, Size(0)), total: Size = 0
  for at, items in lists {
    invariant is_tallied(joined(lists[..at]), ends, key) and ends.size == key_count

    for i, item in items {
      invariant is_tallied(joined(lists[..at]) + items[..i], ends, key) and ends.size == key_count

      ends[key(item)] += 1
    }
  }

  prove is_tallied(all, ends, key)
  for k, edit end in ends {
    invariant total == count_below(all, key, k) and ends.size == key_count
    invariant every done in 0..k { ends[done] == count_below(all, key, done) }

    proof next_bucket(all, key, k)
    (end, total) = (total, total + end)
  }

  prove total == all.size
  some(filler) = lists.first_where(items => not items.is_empty())
    else return Buckets { items: [], ends }
  var sorted = List.filled(total, filler[0])
  for at, items in lists {
    invariant is_placed(all, joined(lists[..at]), sorted, ends, key) and ends.size == key_count

    for i, item in items {
      invariant is_placed(all, joined(lists[..at]) + items[..i], sorted, ends, key)
        and ends.size == key_count

      proof joined_prefix(lists, at, i)
      proof place_one(all, joined(lists[..at]) + items[..i], item, sorted, ends, key)
      edit end = ends[key(item)]
      sorted[end] = item
      end += 1
    }
  }

  proof all_placed(all, sorted, ends, key)
  Buckets { items: sorted, ends }
}

pub fn Buckets.with_key<T>(self, key: Size) -> edit [T] {
  @items[(if key == 0 { 0 } else { @ends[key - 1] })..@ends[key]]
}
