// Why the counting sort neither loses nor repeats an item.
part of buckets

spec fn only<T: Exact>(items: [T], key: fn(T) -> Int, k: Int) -> [T] {
  items.filter(item => key(item) == k)
}

spec fn count_below<T: Exact>(items: [T], key: fn(T) -> Int, k: Int) -> Int {
  items.count(item => key(item) < k)
}

spec fn is_tallied<T: Exact>(done: [T], counts: [Size], key: fn(T) -> Int) -> Bool {
  (every item in done { 0 <= key(item) < counts.size })
    and every k in 0..counts.size { counts[k] == only(done, key, k).size }
}

// Each bucket begins after all the items with lower keys, and has those of `done` with its own.
spec fn is_placed<T: Exact>(
  all: [T],
  done: [T],
  sorted: [T],
  ends: [Size],
  key: fn(T) -> Int,
) -> Bool {
  sorted.size == all.size
    and (every item in all { 0 <= key(item) < ends.size })
    and every k in 0..ends.size {
      count_below(all, key, k) <= ends[k] <= sorted.size
        and identical(sorted[count_below(all, key, k)..ends[k]], only(done, key, k))
    }
}

proof fn next_bucket<T: Exact>(all: [T], key: fn(T) -> Int, k: Int) {
  claim count_below(all, key, k + 1) == count_below(all, key, k) + only(all, key, k).size
}

proof fn buckets_in_order<T: Exact>(all: [T], key: fn(T) -> Int, low: Int, high: Int) {
  require low < high
  claim count_below(all, key, low) + only(all, key, low).size <= count_below(all, key, high)
}

proof fn joined_prefix<T: Exact>(lists: [[T]], at: Int, i: Int) {
  require 0 <= at < lists.size, 0 <= i < lists[at].size
  claim (joined(lists[..at]) + lists[at][..i] + [lists[at][i]]).is_prefix_of(joined(lists))
}

proof fn prefix_has_fewer<T: Exact>(all: [T], done: [T], key: fn(T) -> Int, k: Int) {
  require done.is_prefix_of(all)
  claim only(done, key, k).size <= only(all, key, k).size
}

proof fn place_one<T: Exact>(
  all: [T],
  done: [T],
  item: T,
  sorted: [T],
  ends: [Size],
  key: fn(T) -> Int,
) {
  require is_placed(all, done, sorted, ends, key), (done + [item]).is_prefix_of(all)
  claim 0 <= key(item) < ends.size and ends[key(item)] < sorted.size
  claim every k in 0..ends.size {
    count_below(all, key, k) <= ends[k] + Int(k == key(item)) <= sorted.size
      and identical(
        sorted.with_item_at(ends[key(item)], item)[
          count_below(all, key, k)..ends[k] + Int(k == key(item))
        ],
        only(done + [item], key, k),
      )
  }

  own = key(item)
  prefix_has_fewer(all, done + [item], key, own)
  next_bucket(all, key, own)
  prove every k in 0..own { ends[k] <= ends[own] } by {
    prefix_has_fewer(all, done, key, k)
    buckets_in_order(all, key, k, own)
  }
}

proof fn first_buckets<T: Exact>(all: [T], sorted: [T], ends: [Size], key: fn(T) -> Int, k: Int) {
  require is_placed(all, all, sorted, ends, key), 0 <= k <= ends.size
  claim is_permutation(sorted[..count_below(all, key, k)], all.filter(item => key(item) < k))
  claim every at in 0..count_below(all, key, k) {
    0 <= key(sorted[at]) < k
      and count_below(all, key, key(sorted[at])) <= at < ends[key(sorted[at])]
  }

  decreases k

  if k > 0 {
    first_buckets(all, sorted, ends, key, k - 1)
    next_bucket(all, key, k - 1)
  }
}

proof fn all_placed<T: Exact>(all: [T], sorted: [T], ends: [Size], key: fn(T) -> Int) {
  require is_placed(all, all, sorted, ends, key)
  claim is_permutation(sorted, all) and is_bucketed(sorted, ends, key)

  first_buckets(all, sorted, ends, key, ends.size)
  prove every k in 0..ends.size { begin_of(ends, k) == count_below(all, key, k) } by {
    next_bucket(all, key, k - 1)
  }

  prove every k in 0..ends.size {
    every at in begin_of(ends, k)..ends[k] {
      identical(sorted[at], only(all, key, k)[at - begin_of(ends, k)])
    }
  }
}
