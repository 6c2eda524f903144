// Picks the events that count toward a pupil's season, and adds them up.
part proofs/best_events

import ./events { Performance }
import ./points { Points, Score }
import ./sums

pub type EventCount = Int where it >= 1, "must be at least 1"

// `event` is the event's position in the season.
pub data Entry { event: Int, performance: Performance }

pub data Total {
  counted: List<Entry>,
  score: Score,
  // The opponents' scores in the events that count, or none while that's unresolved.
  opponents: Points?,
}

// Of two events with the same points, the one with the stronger opponents is better. One whose
// tiebreak is unresolved comes last.
fn strength(entry: Entry) -> (Points, Points) {
  (entry.performance.score.low, entry.performance.opponents else -1)
}

spec fn lows(entries: [Entry]) -> [Points] { entries.map(entry => entry.performance.score.low) }
spec fn highs(entries: [Entry]) -> [Points] { entries.map(entry => entry.performance.score.high) }

pub spec fn are_valid(entries: [Entry]) -> Bool {
  entries.all_distinct(entry => entry.event)
    and every entry in entries { entry.performance.is_valid() }
}

// Unresolved games may lift an event that's dropped for now above one that's counted.
fn most_possible(entries: [Entry], count: EventCount) -> Points {
  claim if are_valid(entries) { is_best_sum(result, highs(entries), count) }

  order = entries.map(entry => entry.performance.score.high).sorted()
  proof if are_valid(entries) { last_are_best(order, highs(entries), count) }
  order.last_items(count).sum()
}

// Returns the events that count, weakest first.
fn best(entries: [Entry], count: EventCount) -> List<Entry> {
  claim result.size == min(count, entries.size)
  claim every kept in result { entries.has(kept) }

  claim if entries.size <= count {
    every entry in entries { result.has(entry) }
  }

  claim every kept in result { strength(result[0]) <= strength(kept) }

  // No event is dropped in favor of one with fewer points.
  claim every entry in entries {
    result.has(entry)
      or every kept in result { entry.performance.score.low <= kept.performance.score.low }
  }

  // Nor is it dropped for one with the same points and weaker opponents.
  claim every entry in entries {
    result.has(entry) or every kept in result {
      if entry.performance.score.low == kept.performance.score.low
          and entry.performance.opponents is some(dropped)
          and kept.performance.opponents is some(counted) {
        dropped <= counted
      }
    }
  }

  claim if are_valid(entries) { is_best_sum(lows(result).sum(), lows(entries), count) }
  claim is_cutoff(cutoff_of(result, count), entries, count)
  claim if are_valid(entries) and result.all(entry => entry.performance.opponents is not none) {
    result.sum(entry => strength(entry).1)
      == opponents_above(cutoff_of(result, count), entries, count)
  }

  order = entries.sorted_by(strength)
  proof if are_valid(entries) {
    permutation_map(order, entries, entry => entry.performance.score.low)
    last_are_best(lows(order), lows(entries), count)
    prove lows(order)[max(order.size - count, 0)..] == lows(order[max(order.size - count, 0)..])
  }

  proof strongest_are_last(order, entries, count)
  order.last_items(count)
}

pub fn total(entries: [Entry], count: EventCount) -> Total {
  // The tiebreak waits for the events that count or could come to count, and for no others.
  claim (result.opponents is not none) == every entry in entries {
    entry.performance.opponents is not none
      or every kept in result.counted { entry.performance.score.high < kept.performance.score.low }
  }

  claim result.counted == best(entries, count)
  claim result.score.low == result.counted.sum(entry => entry.performance.score.low)
  claim if result.opponents is some(opponents) {
    opponents == result.counted.sum(entry => entry.performance.opponents else 0)
  }

  claim if are_valid(entries) { result.is_of(entries, count) and result.score.low >= 0 }

  counted = best(entries, count)
  prove if are_valid(entries) {
    every entry in counted { entry.performance.score.low >= 0 }
  }

  prove if are_valid(entries) { counted.sum(entry => entry.performance.score.low) >= 0 }
  score = Score {
    low: counted.sum(entry => entry.performance.score.low),
    high: most_possible(entries, count),
  }

  is_unresolved =
    entries.any(entry => entry.performance.opponents is none and could_count(entry, counted))
  opponents = counted.filter_map(entry => entry.performance.opponents).sum()
  proof sums.sum_of_found(counted, entry => entry.performance.opponents, found => found)
  prove if are_valid(entries) and not is_unresolved {
    counted.all(entry => entry.performance.opponents is not none)
  }

  prove if are_valid(entries) {
    every entry in entries {
      could_count(entry, counted) == (entry.performance.score.high >= cutoff_of(counted, count).0)
    }
  }

  Total { counted, score, opponents: if is_unresolved { none } else { opponents } }
}

fn could_count(entry: Entry, counted: [Entry]) -> Bool {
  counted.any(kept => entry.performance.score.high >= kept.performance.score.low)
}
