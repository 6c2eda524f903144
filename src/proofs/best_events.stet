part of best_events

// ## The best few of some values

// No `count` of the values add up to more than this, whichever level is chosen.
spec fn ceiling(values: [Points], count: Int, level: Points) -> Points {
  level * count + values.sum(value => excess(value, level))
}

spec fn excess(value: Points, level: Points) -> Points {
  if value > level { value - level } else { 0 }
}

// The best values reach the lowest ceiling. Unlike a sort, this lets two seasons be compared one
// event at a time.
spec fn is_best_sum(sum: Points, values: [Points], count: Int) -> Bool {
  (every level: Points { level < 0 or sum <= ceiling(values, count, level) })
    and any level: Points { level >= 0 and sum == ceiling(values, count, level) }
}

proof fn below_the_ceiling(values: [Points], level: Points) {
  claim values.sum() <= ceiling(values, values.size, level)
  claim if every value in values { value >= level } {
    values.sum() == ceiling(values, values.size, level)
  }
}

proof fn last_are_best(order: [Points], values: [Points], count: EventCount) {
  require is_permutation(order, values), every value in values { value >= 0 }
  require every j in 0..order.size {
    every i in 0..j { order[i] <= order[j] }
  }

  spec from = max(order.size - count, 0)
  claim is_best_sum(order[from..].sum(), values, count)

  prove every level: Points {
    level < 0 or order[from..].sum() <= ceiling(values, count, level)
  } by {
    below_the_ceiling(order[from..], level)
  }

  spec lowest = if from == 0 { Points(0) } else { order[from] }
  split_ceiling(order, values, from, lowest)
  below_the_ceiling(order[from..], lowest)

  // No dropped value is above the lowest that counts.
  prove order[..from].sum(value => excess(value, lowest)) == 0

  // So at that level, the best values reach the ceiling.
  prove lowest >= 0 and order[from..].sum() == ceiling(values, count, lowest)
}

proof fn split_ceiling(order: [Points], values: [Points], from: Int, level: Points) {
  require is_permutation(order, values), 0 <= from <= order.size

  claim order[..from].sum(value => excess(value, level)) >= 0
  claim values.sum(value => excess(value, level))
    == order[..from].sum(value => excess(value, level))
      + order[from..].sum(value => excess(value, level))
}

// ## The opponents' scores in the best events

// The strength that an event needs in order to count.
spec fn cutoff_of(counted: [Entry], count: EventCount) -> (Points, Points) {
  if counted.size < count or strength(counted[0]) < (0, 0) { (0, 0) } else { strength(counted[0]) }
}

spec fn is_cutoff(cutoff: (Points, Points), entries: [Entry], count: Int) -> Bool {
  cutoff >= (0, 0)
    and entries.count(entry => strength(entry) > cutoff) < count
    and (cutoff == (0, 0) or entries.count(entry => strength(entry) >= cutoff) >= count)
}

spec fn gain(entry: Entry, cutoff: (Points, Points)) -> Points {
  if strength(entry) > cutoff { strength(entry).1 - cutoff.1 } else { 0 }
}

// Each event above the cutoff counts, and the rest of the `count` are just as strong as it is.
spec fn opponents_above(cutoff: (Points, Points), entries: [Entry], count: Int) -> Points {
  cutoff.1 * count + entries.sum(entry => gain(entry, cutoff))
}

proof fn strongest_are_last(order: [Entry], entries: [Entry], count: EventCount) {
  require is_permutation(order, entries)
  require every j in 0..order.size {
    every i in 0..j { strength(order[i]) <= strength(order[j]) }
  }

  spec from = max(order.size - count, 0)
  spec cutoff = cutoff_of(order[from..], count)
  claim is_cutoff(cutoff, entries, count)
  claim if every entry in order[from..] { strength(entry) >= (0, 0) } {
    order[from..].sum(entry => strength(entry).1) == opponents_above(cutoff, entries, count)
  }

  prove order.count(entry => strength(entry) > cutoff) < count by {
    if order.size >= count {
      prove order[..from + 1].count(entry => strength(entry) > cutoff) == 0
      count_join(order[..from + 1], order[from + 1..], entry => strength(entry) > cutoff)
    }
  }

  if every entry in order[from..] { strength(entry) >= (0, 0) } {
    prove every entry in order[from..] { strength(entry) >= cutoff }
    prove order[from..].count(entry => strength(entry) >= cutoff) == order.size - from
    count_join(order[..from], order[from..], entry => strength(entry) >= cutoff)
    prove order[..from].sum(entry => gain(entry, cutoff)) == 0
    gains_add_up(order[from..], cutoff)
    prove order.sum(entry => gain(entry, cutoff)) == order[from..].sum(entry => gain(entry, cutoff))
  }
}

proof fn gains_add_up(counted: [Entry], cutoff: (Points, Points)) {
  require every entry in counted { strength(entry) >= cutoff }

  claim counted.sum(entry => strength(entry).1) == opponents_above(cutoff, counted, counted.size)
}

// ## A season's total

// Whether this is the total of the best `count` of these events.
pub spec fn Total.is_of(self, entries: [Entry], count: EventCount) -> Bool {
  cutoff = cutoff_of(@counted, count)
  is_best_sum(@score.low, lows(entries), count)
    and is_best_sum(@score.high, highs(entries), count)
    and is_cutoff(cutoff, entries, count)
    and (@opponents is not none) == is_known_from(cutoff, entries)
    and if @opponents is some(sum) { sum == opponents_above(cutoff, entries, count) }
}

spec fn is_known_from(cutoff: (Points, Points), entries: [Entry]) -> Bool {
  every entry in entries {
    entry.performance.opponents is not none or entry.performance.score.high < cutoff.0
  }
}

// Whether deciding unresolved games could turn a pupil's events into these. An event goes if the
// pupil turns out to have missed it.
pub spec fn could_become(now: [Entry], later: [Entry]) -> Bool {
  (every after in later {
    any before in now {
      before.event == after.event and before.performance.could_become(after.performance)
    }
  })
    and every before in now {
      (before.performance.score.low == 0 and before.performance.opponents is none)
        or any after in later {
          before.event == after.event and before.performance.could_become(after.performance)
        }
    }
}

proof fn ceilings_narrow(now: [Entry], later: [Entry], count: Int, level: Points) {
  require are_valid(now), are_valid(later), could_become(now, later), level >= 0

  claim ceiling(lows(now), count, level) <= ceiling(lows(later), count, level)
  claim ceiling(lows(later), count, level) <= ceiling(highs(later), count, level)
  claim ceiling(highs(later), count, level) <= ceiling(highs(now), count, level)

  sums.sum_by_key(
    now,
    later,
    entry => entry.event,
    entry => excess(entry.performance.score.low, level).units,
    entry => excess(entry.performance.score.low, level).units,
  )
  sums.sum_by_key(
    later,
    now,
    entry => entry.event,
    entry => excess(entry.performance.score.high, level).units,
    entry => excess(entry.performance.score.high, level).units,
  )
}

// Whether the two lists have the same events at or above this strength.
spec fn agree_from(cutoff: (Points, Points), a: [Entry], b: [Entry]) -> Bool {
  a.all_distinct(entry => entry.event)
    and b.all_distinct(entry => entry.event)
    and (every entry in a { strength(entry) < cutoff or b.has(entry) })
    and every entry in b { strength(entry) < cutoff or a.has(entry) }
}

proof fn no_higher_cutoff(
  from: (Points, Points),
  a: [Entry],
  of_a: (Points, Points),
  b: [Entry],
  of_b: (Points, Points),
  count: Int,
) {
  require agree_from(from, a, b), is_cutoff(of_a, a, count), is_cutoff(of_b, b, count), from <= of_a

  claim of_a <= of_b

  if of_a > of_b {
    sums.count_by_key(
      a,
      b,
      entry => entry.event,
      entry => strength(entry) >= of_a,
      entry => strength(entry) > of_b,
    )
  }
}

proof fn no_more_gain(cutoff: (Points, Points), a: [Entry], b: [Entry]) {
  require agree_from(cutoff, a, b)

  claim a.sum(entry => gain(entry, cutoff)) <= b.sum(entry => gain(entry, cutoff))

  sums.sum_by_key(
    a,
    b,
    entry => entry.event,
    entry => max(gain(entry, cutoff).units, 0),
    entry => max(gain(entry, cutoff).units, 0),
  )
  sums.sum_by_key(
    b,
    a,
    entry => entry.event,
    entry => max(-gain(entry, cutoff).units, 0),
    entry => max(-gain(entry, cutoff).units, 0),
  )
  split_gain(a, cutoff)
}

proof fn split_gain(entries: [Entry], cutoff: (Points, Points)) {
  claim entries.sum(entry => gain(entry, cutoff)).units
    == entries.sum(entry => max(gain(entry, cutoff).units, 0))
      - entries.sum(entry => max(-gain(entry, cutoff).units, 0))
}

// However the unresolved games are decided, a season's score stays within its range, and its
// resolved tiebreak keeps its value, even if other events come to count.
pub proof fn a_total_only_narrows(
  now: [Entry],
  later: [Entry],
  count: EventCount,
  before: Total,
  after: Total,
) {
  require are_valid(now), are_valid(later), could_become(now, later)
  require before.is_of(now, count), after.is_of(later, count)

  claim before.score.could_become(after.score)
  claim before.opponents is none or after.opponents == before.opponents

  prove every level: Points {
    if level >= 0 {
      ceiling(lows(now), count, level)
        <= ceiling(lows(later), count, level)
        <= ceiling(highs(later), count, level)
        <= ceiling(highs(now), count, level)
    }
  } by {
    ceilings_narrow(now, later, count, level)
  }

  if before.opponents is not none {
    spec cutoff = cutoff_of(before.counted, count)
    spec next = cutoff_of(after.counted, count)
    no_higher_cutoff(cutoff, now, cutoff, later, next, count)
    no_higher_cutoff(cutoff, later, next, now, cutoff, count)
    no_more_gain(cutoff, now, later)
    no_more_gain(cutoff, later, now)
  }
}

pub proof fn open_events_give_an_open_total(entries: [Entry], count: EventCount, sum: Total) {
  require sum.is_of(entries, count), entries.size > 0
  require every entry in entries {
    entry.performance.score.low == 0 and entry.performance.score.high > 0
  }

  claim sum.score.low <= 0 and sum.score.high > 0

  prove every level: Points { level < 0 or ceiling(highs(entries), count, level) > 0 }
}

// No other choice of events would give a pupil more points, at either end of the range.
pub proof fn no_choice_is_better(entries: [Entry], count: EventCount, chosen: [Entry]) {
  require are_valid(entries), chosen.size <= count, chosen.all_distinct(entry => entry.event)
  require every entry in chosen { entries.has(entry) }

  claim if total(entries, count) returns best {
    lows(chosen).sum() <= best.score.low and highs(chosen).sum() <= best.score.high
  }

  prove every level: Points {
    if level >= 0 {
      lows(chosen).sum() <= ceiling(lows(entries), count, level)
        and highs(chosen).sum() <= ceiling(highs(entries), count, level)
    }
  } by {
    below_the_ceiling(lows(chosen), level)
    below_the_ceiling(highs(chosen), level)
    sums.sum_by_key(
      chosen,
      entries,
      entry => entry.event,
      entry => excess(entry.performance.score.low, level).units,
      entry => excess(entry.performance.score.low, level).units,
    )
    sums.sum_by_key(
      chosen,
      entries,
      entry => entry.event,
      entry => excess(entry.performance.score.high, level).units,
      entry => excess(entry.performance.score.high, level).units,
    )
  }
}
