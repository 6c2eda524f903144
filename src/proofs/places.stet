part of places

// Whether deciding some or all of the unresolved games could turn one merit into the other.
pub spec fn could_become(now: Merit, later: Merit) -> Bool {
  now.score.could_become(later.score)
    and (now.meetings is none or later.meetings == now.meetings)
    and (now.opponents is none or later.opponents == now.opponents)
    and (later.has_result or not now.has_result)
}

// A place stays within its span, and one that isn't provisional doesn't change at all.
pub proof fn a_final_place_never_moves(now: [Merit], later: [Merit], at: Size) {
  require now.size == later.size, at < now.size
  require every i in 0..now.size { could_become(now[i], later[i]) }

  spec before = place(now[at], now)
  spec after = place(later[at], later)
  claim before.first <= after.first <= after.last <= before.last
  claim before.is_provisional or after == before
}

// A pupil whom another can't catch on points is placed above them, whatever the tiebreaks say.
pub proof fn more_points_is_a_better_place(field: [Merit], better: Merit, worse: Merit) {
  require field.has(better), field.has(worse), better.score.low > worse.score.high
  require every merit in field { merit.score.low <= merit.score.high }

  claim place(better, field).first < place(worse, field).first
}

spec fn is_certain(merit: Merit) -> Bool {
  merit.has_result
    and merit.score.low == merit.score.high
    and merit.meetings is not none
    and merit.opponents is not none
}

spec fn in_order(merit: Merit) -> (Points, Points, Points) {
  (merit.score.low, merit.meetings else 0, merit.opponents else 0)
}

// Once nothing is unresolved, no place is held back. Places go by points, then direct meetings, and
// then opponents' scores, and those who are level on all three share theirs.
pub proof fn a_settled_table_is_final(given: Place, merit: Merit, field: [Merit]) {
  require field.has(merit), every rival in field { is_certain(rival) }
  require given.is_of(merit, field, is_over: true)

  claim not given.is_provisional
  claim given.first == 1 + field.count(rival => in_order(rival) > in_order(merit))
  claim given.last == field.count(rival => in_order(rival) >= in_order(merit))
}

// ## Whole tables

// A row of either kind of table. `id` is a pupil's id or a school's name.
pub spec data Standing { id: Text, merit: Merit, place: Place }

pub spec fn are_ranked(rows: [Standing], is_over: Bool) -> Bool {
  rows.all_distinct(row => row.id) and every row in rows {
    0 <= row.merit.score.low <= row.merit.score.high
      and row.place.is_of(row.merit, rows.map(rival => rival.merit), is_over)
  }
}

// Whether this could be the merit of someone who turns out not to have played.
pub spec fn could_drop_out(merit: Merit) -> Bool {
  not merit.has_result and merit.score.low == 0 and merit.score.high > 0
}

pub spec fn table_could_become(now: [Standing], later: [Standing]) -> Bool {
  (every after in later {
    any before in now {
      before.id == after.id and could_become(before.merit, after.merit)
    }
  })
    and every before in now {
      could_drop_out(before.merit) or any after in later {
        before.id == after.id and could_become(before.merit, after.merit)
      }
    }
}

// A final place doesn't move even if other rows drop out of the table.
pub proof fn a_final_row_stays(
  now: [Standing],
  later: [Standing],
  is_over: Bool,
  before: Standing,
) {
  require are_ranked(now, is_over), are_ranked(later, is_over), table_could_become(now, later)
  require now.has(before), not before.place.is_provisional

  claim any after in later { after.id == before.id and after.place == before.place }

  if later.first_where(row => row.id == before.id and could_become(before.merit, row.merit))
      is some(after) {
    span_by_counts(now, before)
    span_by_counts(later, after)
    rivals_stay(now, later, before.merit, after.merit)
  }
}

spec fn ahead_of(merit: Merit, rows: [Standing]) -> Int {
  rows.count(row => compare(row.merit, merit) == :ahead)
}

spec fn not_behind(merit: Merit, rows: [Standing]) -> Int {
  rows.count(row => compare(row.merit, merit) != :behind)
}

spec fn is_decided(merit: Merit, rows: [Standing]) -> Bool {
  every row in rows { compare(row.merit, merit) != :undecided }
}

proof fn span_by_counts(rows: [Standing], row: Standing) {
  require rows.has(row), are_ranked(rows, is_over: true)

  spec span = row.place
  claim span.first == 1 + ahead_of(row.merit, rows), span.last == not_behind(row.merit, rows)
  claim span.first <= span.last
  claim span.is_provisional
    == (not row.merit.has_result or (span.first < span.last and not is_decided(row.merit, rows)))
}

proof fn a_decided_comparison_stands(a: Merit, b: Merit, later_a: Merit, later_b: Merit) {
  require could_become(a, later_a), could_become(b, later_b)

  claim compare(a, b) == :undecided or compare(later_a, later_b) == compare(a, b)
}

proof fn rivals_stay(now: [Standing], later: [Standing], before: Merit, after: Merit) {
  require now.all_distinct(row => row.id), later.all_distinct(row => row.id)
  require table_could_become(now, later), could_become(before, after), before.score.low >= 0

  claim ahead_of(before, now) <= ahead_of(after, later)
  claim not_behind(after, later) <= not_behind(before, now)
  claim if is_decided(before, now) {
    is_decided(after, later)
      and ahead_of(before, now) == ahead_of(after, later)
      and not_behind(after, later) == not_behind(before, now)
  }

  // Only an undecided comparison can change, so the counts can be compared one rival at a time.
  prove every was in now {
    every row in later {
      if could_become(was.merit, row.merit) {
        compare(was.merit, before) == :undecided
          or compare(row.merit, after) == compare(was.merit, before)
      }
    }
  } by {
    // A range only narrows, and a resolved tiebreak stays as it is.
    a_decided_comparison_stands(was.merit, before, row.merit, after)
  }

  sums.count_by_key(
    now,
    later,
    row => row.id,
    row => compare(row.merit, before) == :ahead,
    row => compare(row.merit, after) == :ahead,
  )
  sums.count_by_key(
    later,
    now,
    row => row.id,
    row => compare(row.merit, after) != :behind,
    row => compare(row.merit, before) != :behind,
  )
  if is_decided(before, now) {
    sums.count_by_key(
      later,
      now,
      row => row.id,
      row => compare(row.merit, after) == :ahead,
      row => compare(row.merit, before) == :ahead,
    )
    sums.count_by_key(
      now,
      later,
      row => row.id,
      row => compare(row.merit, before) != :behind,
      row => compare(row.merit, after) != :behind,
    )
  }
}
