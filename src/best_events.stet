// Picks the events that count toward a pupil's season, and adds them up.
import ./events { Performance }
import ./points { Points, Score }

pub type EventCount = Int where it >= 1, "must be at least 1"

// `event` is the event's position in the season.
pub data Entry { event: Int, performance: Performance }

pub data Total {
  counted: List<Entry>,
  score: Score,
  // The opponents' scores in the events that count, or none while that's unresolved.
  opponents: Points?,
}

// Of two events with the same points, the one with the stronger opponents is better. One whose
// tiebreak is unresolved comes last.
fn strength(entry: Entry) -> (Points, Points) {
  (entry.performance.score.low, entry.performance.opponents else -1)
}

// Returns the events that count, weakest first.
fn best(entries: [Entry], count: EventCount) -> List<Entry> {
  claim result.size == min(count, entries.size)
  claim every kept in result { entries.has(kept) }

  // No event is dropped in favor of one with fewer points.
  claim every entry in entries {
    result.has(entry)
      or every kept in result { entry.performance.score.low <= kept.performance.score.low }
  }

  entries.sorted_by(strength).last_items(count)
}

pub fn total(entries: [Entry], count: EventCount) -> Total {
  // The tiebreak waits for the events that count or could come to count, and for no others.
  claim (result.opponents is not none) == every entry in entries {
    entry.performance.opponents is not none
      or every kept in result.counted { entry.performance.score.high < kept.performance.score.low }
  }

  claim result.counted == best(entries, count)
  claim result.score.low == result.counted.sum(entry => entry.performance.score.low)

  counted = best(entries, count)
  score = Score {
    low: counted.sum(entry => entry.performance.score.low),
    // Unresolved games may lift an event that's dropped for now above one that's counted.
    high: entries.map(entry => entry.performance.score.high).sorted().last_items(count).sum(),
  }

  is_unresolved =
    entries.any(entry => entry.performance.opponents is none and could_count(entry, counted))
  opponents = counted.filter_map(entry => entry.performance.opponents).sum()
  Total { counted, score, opponents: if is_unresolved { none } else { opponents } }
}

fn could_count(entry: Entry, counted: [Entry]) -> Bool {
  counted.any(kept => entry.performance.score.high >= kept.performance.score.low)
}
