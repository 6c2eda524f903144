// Gives out places, and says which of them unresolved games could still change.
import ./points { Points, Score }

// What a place is decided by, in order. A tiebreak is none while it's unresolved.
pub data Merit {
  score: Score,
  meetings: Points?,
  opponents: Points?,
  // It's false if all of their games are unresolved, since they may have been named by mistake.
  has_result: Bool,
}

// A place such as 4, or 2–3. A span that isn't provisional is shared by pupils who are fully tied.
pub data Place { first: Int, last: Int, is_provisional: Bool }

type Comparison = ahead | level | behind | undecided

fn compare_scores(a: Score, b: Score) -> Comparison {
  if a.low > b.high { return :ahead }
  if a.high < b.low { return :behind }
  if a.is_exact() and b.is_exact() { :level } else { :undecided }
}

fn compare_tiebreaks(a: Points?, b: Points?) -> Comparison {
  compare_scores(Score.exactly(a else return :undecided), Score.exactly(b else return :undecided))
}

// An unresolved tiebreak is never skipped in favor of the next one.
fn compare(a: Merit, b: Merit) -> Comparison {
  by_score = compare_scores(a.score, b.score)
  if by_score != :level { return by_score }
  by_meetings = compare_tiebreaks(a.meetings, b.meetings)
  if by_meetings != :level { return by_meetings }
  compare_tiebreaks(a.opponents, b.opponents)
}

// `field` is everyone in the table, including the one whose merit this is.
pub fn place(merit: Merit, field: [Merit]) -> Place {
  first = 1 + field.count(rival => compare(rival, merit) == :ahead)
  last = field.size - field.count(rival => compare(rival, merit) == :behind)
  is_contested = first < last and field.any(rival => compare(rival, merit) == :undecided)
  Place { first, last, is_provisional: is_contested or not merit.has_result }
}

// Whether deciding some or all of the unresolved games could turn one merit into the other.
spec fn could_become(now: Merit, later: Merit) -> Bool {
  now.score.low <= later.score.low <= later.score.high <= now.score.high
    and (now.meetings is none or later.meetings == now.meetings)
    and (now.opponents is none or later.opponents == now.opponents)
    and (later.has_result or not now.has_result)
}

// A place stays within its span, and one that isn't provisional doesn't change at all.
pub proof fn a_final_place_never_moves(now: [Merit], later: [Merit], at: Size) {
  require now.size == later.size, at < now.size
  require every i in 0..now.size { could_become(now[i], later[i]) }

  spec before = place(now[at], now)
  spec after = place(later[at], later)
  claim before.first <= after.first <= after.last <= before.last
  claim before.is_provisional or after == before
}

// A pupil whom another can't catch on points is placed above them, whatever the tiebreaks say.
pub proof fn more_points_is_a_better_place(field: [Merit], better: Merit, worse: Merit) {
  require field.has(better), field.has(worse), better.score.low > worse.score.high
  require every merit in field { merit.score.low <= merit.score.high }

  claim place(better, field).first < place(worse, field).first
}
