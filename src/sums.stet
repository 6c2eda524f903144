// Facts about sums, for the proofs of other modules.
import ./points { Points }

pub proof fn sum_of_found<T: Exact, U: Exact>(
  items: [T],
  find: fn(T) -> U?,
  worth: fn(U) -> Points,
) {
  claim items.filter_map(find).sum(worth)
    == items.sum(item => if find(item) is some(found) { worth(found) } else { 0 })
}

// Compares two lists whose items are matched by a key, in any order. An item needs no match if it's
// worth nothing.
pub proof fn sum_by_key<T: Exact, K: Exact>(
  smaller: [T],
  larger: [T],
  key: fn(T) -> K,
  less: fn(T) -> Int,
  more: fn(T) -> Int,
) {
  require smaller.all_distinct(key), every other in larger { more(other) >= 0 }
  require every item in smaller {
    less(item) <= 0 or any other in larger {
      identical(key(other), key(item)) and less(item) <= more(other)
    }
  }

  claim smaller.sum(less) <= larger.sum(more)

  if smaller.last() is some(item) {
    spec rest = smaller[..smaller.size - 1]
    if larger.find_where(other => identical(key(other), key(item)) and less(item) <= more(other))
        is some(at) {
      sum_by_key(rest, larger.without(at), key, less, more)
    } else {
      sum_by_key(rest, larger, key, less, more)
    }
  }
}

pub proof fn count_by_key<T: Exact, K: Exact>(
  fewer: [T],
  more: [T],
  key: fn(T) -> K,
  is_in_fewer: fn(T) -> Bool,
  is_in_more: fn(T) -> Bool,
) {
  require fewer.all_distinct(key)
  require every item in fewer {
    if is_in_fewer(item) {
      any other in more { identical(key(other), key(item)) and is_in_more(other) }
    }
  }

  claim fewer.count(is_in_fewer) <= more.count(is_in_more)

  sum_by_key(
    fewer,
    more,
    key,
    item => if is_in_fewer(item) { 1 } else { 0 },
    other => if is_in_more(other) { 1 } else { 0 },
  )
}
