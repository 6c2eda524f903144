// Gives out places, and says which of them unresolved games could still change.
part proofs/places

import ./points { Points, Score }
import ./sums

// What a place is decided by, in order. A tiebreak is none while it's unresolved.
pub data Merit {
  score: Score,
  meetings: Points?,
  opponents: Points?,
  // It's false if all of their games are unresolved, since they may have been named by mistake.
  has_result: Bool,
}

// A place such as 4, or 2–3. A span that isn't provisional is shared by pupils who are fully tied.
pub data Place { first: Int, last: Int, is_provisional: Bool }

type Comparison = ahead | level | behind | undecided

fn compare_scores(a: Score, b: Score) -> Comparison {
  if a.low > b.high { return :ahead }
  if a.high < b.low { return :behind }
  if a.is_exact() and b.is_exact() { :level } else { :undecided }
}

fn compare_tiebreaks(a: Points?, b: Points?) -> Comparison {
  compare_scores(Score.exactly(a else return :undecided), Score.exactly(b else return :undecided))
}

// An unresolved tiebreak is never skipped in favor of the next one.
fn compare(a: Merit, b: Merit) -> Comparison {
  by_score = compare_scores(a.score, b.score)
  if by_score != :level { return by_score }
  by_meetings = compare_tiebreaks(a.meetings, b.meetings)
  if by_meetings != :level { return by_meetings }
  compare_tiebreaks(a.opponents, b.opponents)
}

// `field` is everyone in the table, including the one whose merit this is.
pub fn place(merit: Merit, field: [Merit]) -> Place {
  first = 1 + field.count(rival => compare(rival, merit) == :ahead)
  last = field.size - field.count(rival => compare(rival, merit) == :behind)
  is_contested = first < last and field.any(rival => compare(rival, merit) == :undecided)
  Place { first, last, is_provisional: is_contested or not merit.has_result }
}

// Whether this is the place that a table gives. `is_over` says that no sheet is still to come.
pub spec fn Place.is_of(self, merit: Merit, field: [Merit], is_over: Bool) -> Bool {
  is_decided = every rival in field { compare(rival, merit) != :undecided }
  is_final = is_over and merit.has_result and (@first >= @last or is_decided)
  @first == 1 + field.count(rival => compare(rival, merit) == :ahead)
    and @last == field.count(rival => compare(rival, merit) != :behind)
    and @is_provisional != is_final
}
