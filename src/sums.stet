// Facts about sums, for the proofs of other modules.
import ./points { Points }

pub proof fn sum_of_found<T: Exact, U: Exact>(
  items: [T],
  find: fn(T) -> U?,
  worth: fn(U) -> Points,
) {
  claim items.filter_map(find).sum(worth)
    == items.sum(item => if find(item) is some(found) { worth(found) } else { 0 })
}
