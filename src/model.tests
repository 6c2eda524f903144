// Compares the tables with a slow model, on random seasons. The model works in whole half points
// from what really happened, and never sees a sheet.
import random
import time { Date }
import ./places { Place }
import ./reports { Report }
import ./rosters { Pupil, Roster, Transfer }
import ./samples { season_of }
import ./schools
import ./standings
import ./points

// ## What really happened

table Kind    | words: Str     | mine: Int | theirs: Int | is_played: Bool | counts_own_score: Bool {
  won         | "win"          | 2         | 0           | true            | false
  drew        | "draw"         | 1         | 1           | true            | false
  lost        | "loss"         | 0         | 2           | true            | false
  waited      | "forfeit_win"  | 2         | 0           | false           | true
  stayed_away | "forfeit_loss" | 0         | 0           | false           | false
  bye         | "bye"          | 2         | 0           | false           | true
  half_bye    | "half_bye"     | 1         | 0           | false           | true
}

// One pupil's part in one round. `rival` is empty for a bye.
data Fact { event: Int, round: Int, pupil: Text, rival: Text, kind: Kind }

const event_count = 3
const round_count = 3

const game_kinds: List<(Kind, Kind)> = [
  (:won, :lost),
  (:won, :lost),
  (:won, :lost),
  (:drew, :drew),
  (:waited, :stayed_away),
  (:stayed_away, :stayed_away),
]

fn random_facts(edit rng: random.Rng) -> List<Fact> {
  var facts = List<Fact>()
  for event in 0..event_count {
    for round in 0..round_count {
      var waiting: List<Text> = ["ani", "bab", "gor", "dav", "eva", "guest"]
      rng.shuffle(edit waiting)
      while waiting.pop() is some(pupil) {
        if rng.below(4) > 0 and waiting.pop() is some(rival) {
          (mine, theirs) = game_kinds[rng.below(game_kinds.size)]
          facts.push(Fact { event, round, pupil, rival, kind: mine })
          facts.push(Fact { event, round, pupil: rival, rival: pupil, kind: theirs })
        } else if rng.below(2) == 0 {
          kind: Kind = if rng.below(2) == 0 { :bye } else { :half_bye }
          facts.push(Fact { event, round, pupil, rival: "", kind })
        }
      }
    }
  }

  facts
}

// A pupil of the district. `schools` has where they were on each day of each event's month, up to
// the day after its last round.
data Member { id: Text, age_group: Text, schools: List<List<Text>> }

const school_names: List<Text> = ["Ashtarak", "Byurakan", "Oshakan", "Parpi"]

fn random_school(edit rng: random.Rng) -> Text { school_names[rng.below(school_names.size)] }

// Some of the players are left out, and so are guests. The spectator never plays.
fn random_members(edit rng: random.Rng) -> List<Member> {
  var members = List<Member>()
  for id in ["ani", "bab", "gor", "dav", "eva", "spectator"] {
    if rng.below(10) == 0 { continue }
    var school = random_school(edit rng)
    attended = List.filled_by(event_count, _ => List.filled_by(round_count + 1, _ => {
      if rng.below(6) == 0 { school = random_school(edit rng) }
      copy school
    }))

    age_group = if rng.below(6) == 0 { "U8" } else { "U12" }
    members.push(Member { id, age_group, schools: attended })
  }

  rng.shuffle(edit members)
  members
}

// ## The model

type Model { facts: List<Fact>, members: List<Member>, best_count: Int }

fn Model.in_event(self, pupil: Str, event: Int) -> List<Fact> {
  @facts.filter(fact => fact.pupil == pupil and fact.event == event)
}

fn Model.event_halves(self, pupil: Str, event: Int) -> Int {
  @in_event(pupil, event).sum(fact => fact.kind.mine)
}

fn Model.event_opponents(self, pupil: Str, event: Int) -> Int {
  @in_event(pupil, event).sum(fact => {
    if fact.kind.is_played { return @event_halves(fact.rival, event) }
    if fact.kind.counts_own_score { @event_halves(pupil, event) } else { 0 }
  })
}

// Tries every choice of events, and returns the best one's points and opponents' scores.
fn Model.total(self, pupil: Str) -> (Int, Int) {
  var best = (0, 0)
  for choice in 0..(1 << event_count) {
    chosen =
      List.filled_by(event_count, event => event).filter(event => ((choice >> event) & 1) == 1)
    total = (
      chosen.sum(event => @event_halves(pupil, event)),
      chosen.sum(event => @event_opponents(pupil, event)),
    )
    if chosen.size <= @best_count and total > best { best = total }
  }

  best
}

fn Model.rivals(self, pupil: Member) -> List<Member> {
  @members.filter(rival => {
    rival.id != pupil.id
      and rival.age_group == pupil.age_group
      and @facts.any(fact => fact.pupil == rival.id)
  })
}

fn Model.games(self, pupil: Member, rival: Member) -> List<Fact> {
  @facts.filter(fact => fact.pupil == pupil.id and fact.rival == rival.id and fact.kind.is_played)
}

fn Model.meetings(self, pupil: Member) -> Int {
  level = @rivals(pupil).filter(rival => @total(rival.id).0 == @total(pupil.id).0)
  tie = level + [pupil]
  if tie.any(a => tie.any(b => a.id != b.id and @games(a, b).is_empty())) { return 0 }
  @matches(pupil, level)
}

fn Model.matches(self, pupil: Member, level: [Member]) -> Int {
  level.sum(rival => 1 + @games(pupil, rival).sum(game => game.kind.mine - game.kind.theirs).sign())
}

fn Model.merit(self, pupil: Member) -> (Int, Int, Int) {
  (earned, opponents) = @total(pupil.id)
  (earned, @meetings(pupil), opponents)
}

fn Model.for_school(self, school: Str) -> List<Fact> {
  @facts.filter(fact => @members.any(member => {
    member.id == fact.pupil and member.schools[fact.event][fact.round] == school
  }))
}

fn Model.school_halves(self, school: Str) -> Int { @for_school(school).sum(fact => fact.kind.mine) }

fn Model.schools(self) -> List<Text> {
  school_names.filter(school => not @for_school(school).is_empty())
}

// ## What can be known while games are unresolved

data Doubt { event: Int, round: Int, pupil: Text }

// `worst` is the season in which each doubtful round is worth nothing, and `best` the one in which
// it's worth a point.
type Outlook { doubts: List<Doubt>, settled: Model, worst: Model, best: Model }

fn Outlook.new(model: Model, doubts: List<Doubt>) -> Outlook {
  facts = model.facts.filter(fact => not doubts.has(Doubt {
    event: fact.event,
    round: fact.round,
    pupil: fact.pupil,
  }))

  Outlook {
    doubts,
    settled: Model { ..model, facts },
    worst: Model { ..model, facts: facts + doubts.map(doubt => doubt.decided_as(:stayed_away)) },
    best: Model { ..model, facts: facts + doubts.map(doubt => doubt.decided_as(:bye)) },
  }
}

fn Doubt.decided_as(self, kind: Kind) -> Fact {
  Fact { event: @event, round: @round, pupil: @pupil, rival: "", kind }
}

// The least and the most that a number of half points could be.
data Span { low: Int, high: Int }

const anything = Span { low: Int.min_value(), high: Int.max_value() }

fn exactly(halves: Int) -> Span { Span { low: halves, high: halves } }

fn Outlook.score(self, pupil: Member) -> Span {
  Span { low: @worst.total(pupil.id).0, high: @best.total(pupil.id).0 }
}

fn Outlook.opponents(self, pupil: Member) -> Span {
  for doubt in @doubts {
    games = @settled.in_event(pupil.id, doubt.event).filter(fact => fact.kind.is_played)
    if doubt.pupil != pupil.id and not games.any(game => game.rival == doubt.pupil) { continue }
    confirmed = List.filled_by(event_count, event => @worst.event_halves(pupil.id, event))
    better = confirmed.count(halves => halves > @best.event_halves(pupil.id, doubt.event))
    if better < @settled.best_count { return anything }
  }

  exactly(@settled.total(pupil.id).1)
}

fn Outlook.share_a_doubt(self, a: Member, b: Member) -> Bool {
  a.id != b.id
    and @doubts.any(doubt => doubt.pupil == a.id and @doubts.has(Doubt { ..doubt, pupil: b.id }))
}

fn Outlook.meetings(self, pupil: Member) -> Span {
  mine = @score(pupil)
  if mine.low < mine.high { return anything }

  rivals = @worst.rivals(pupil).map(rival => (rival, @score(rival)))
  level = rivals.filter(((_, score)) => score == mine).map(((rival, _)) => rival)
  tie = level + [pupil]
  if tie.any(a => tie.any(b => {
    a.id != b.id and @settled.games(a, b).is_empty() and not @share_a_doubt(a, b)
  })) {
    return exactly(0)
  }

  could_grow = rivals.any(((_, score)) => score != mine and score.low <= mine.low <= score.high)
  if could_grow or tie.any(a => tie.any(b => @share_a_doubt(a, b))) { return anything }
  exactly(@settled.matches(pupil, level))
}

// ## What the servers send

// The transfers are listed in any order, and some of them twice.
fn roster_entry(member: Member, edit rng: random.Rng) -> Pupil {
  first_school = random_school(edit rng)
  var current = first_school, transfers = List<Transfer>()
  for month, days in member.schools {
    for day, school in days {
      if school == current { continue }
      date = Date.of(2027, month + 1, day + 1) else panic("too many events or rounds")
      for _ in 0..=rng.below(2) { transfers.push(Transfer { date, to: school }) }
      current = school
    }
  }

  rng.shuffle(edit transfers)
  Pupil { id: member.id, name: member.id, age_group: member.age_group, first_school, transfers }
}

// The fact is written truly in the end, but perhaps twice, or as a correction of a wrong line.
fn true_lines(fact: Fact, edit rng: random.Rng) -> List<Text> {
  line = "{fact.pupil} {fact.kind.words} {fact.rival}"
  match rng.below(4) {
    0 => [line, line]
    1 => ["{fact.pupil} win nobody", "{fact.pupil} bye #1", "{line} #2"]
    else => [line]
  }
}

// One side of a game is missing, contradicts itself or names the wrong opponent. Returns its lines,
// and the pupils whose round that leaves in doubt.
fn spoiled_lines(fact: Fact, round: [Fact], edit rng: random.Rng) -> (List<Text>, List<Text>) {
  players: List<Text> = [fact.pupil, fact.rival]
  match rng.below(3) {
    0 => ([], players)
    1 => (["{fact.pupil} win {fact.rival}", "{fact.pupil} draw {fact.rival}"], players)
    else => {
      others = ["ani", "bab", "spectator"].filter(other => not players.has(other))
      named: Text = others[rng.below(others.size)]
      has_agreed_game = round.any(other => other.pupil == named and other.rival != "")
      line = "{fact.pupil} {fact.kind.words} {named}"
      ([line], if has_agreed_game { players } else { players + [named] })
    }
  }
}

fn sheet_of(
  facts: [Fact],
  is_spoiled: Bool,
  edit doubts: List<Doubt>,
  edit rng: random.Rng,
) -> Text {
  spoiled = if is_spoiled { facts.find_where(fact => fact.rival != "") } else { none }
  var lines: List<Text> = ["spectator absent"]
  for at, fact in facts {
    if spoiled == at {
      (written, in_doubt) = spoiled_lines(fact, facts, edit rng)
      lines += written
      doubts += in_doubt.map(pupil => Doubt { event: fact.event, round: fact.round, pupil })
    } else {
      lines += true_lines(fact, edit rng)
    }
  }

  rng.shuffle(edit lines)
  lines.join(",")
}

// ## The comparison

fn as_points(halves: Int) -> points.Points { points.Points.units(5 * halves) }

// The true place is within the span that's given, and a final one is exactly that.
fn check_place(place: Place, first: Int, last: Int) {
  expect place.first <= first and last <= place.last
  if not place.is_provisional { expect (place.first, place.last) == (first, last) }
}

fn check_pupils(model: Model, rows: [standings.PupilRow], has_spoiled_games: Bool) {
  players = model.members.filter(pupil => model.facts.any(fact => fact.pupil == pupil.id))
  for pupil in players {
    row = rows.first_where(row => row.contender.pupil.id == pupil.id)
      else panic("a pupil is missing")
    total = row.contender.total
    merit = model.merit(pupil)
    rivals = model.rivals(pupil).map(rival => model.merit(rival))
    (first, last) =
      (1 + rivals.count(rival => rival > merit), 1 + rivals.count(rival => rival >= merit))

    expect total.score.low <= as_points(merit.0) <= total.score.high
    if row.meetings.value() is some(earned) { expect earned == as_points(merit.1) }
    if total.opponents is some(opponents) { expect opponents == as_points(merit.2) }
    check_place(row.place, first, last)
    if not has_spoiled_games {
      expect total.score.is_exact() and not row.place.is_provisional
      expect row.meetings is not :unresolved and total.opponents is not none
    }
  }
}

fn check_schools(model: Model, rows: [schools.SchoolRow], has_spoiled_games: Bool) {
  totals = model.schools().map(school => model.school_halves(school))
  for school in model.schools() {
    row = rows.first_where(row => row.name == school) else panic("a school is missing")
    earned = model.school_halves(school)
    expect row.score.low <= as_points(earned) <= row.score.high
    check_place(
      row.place,
      first: 1 + totals.count(total => total > earned),
      last: totals.count(total => total >= earned),
    )
    expect has_spoiled_games or (row.score.is_exact() and not row.place.is_provisional)
  }
}

// Whether one list of points and tiebreaks is sure to beat another.
fn is_ahead(mine: [Span], theirs: [Span]) -> Bool {
  for at, span in mine {
    if span != theirs[at] or span.low < span.high { return span.low > theirs[at].high }
  }

  false
}

fn place_text(mine: [Span], field: [List<Span>], has_played: Bool) -> Text {
  near = field.filter(theirs => not is_ahead(theirs, mine) and not is_ahead(mine, theirs))
  first = 1 + field.count(theirs => is_ahead(theirs, mine))
  is_settled = near.size == 1 or near.all(spans => spans.all(span => span.low == span.high))
  last = if near.size > 1 { "-{first + near.size - 1}" } else { "" }
  "{first}{last}{if is_settled and has_played { "" } else { "*" }}"
}

fn Span.text(self) -> Text {
  if self == anything { return "?" }
  if @low == @high { "{as_points(@low)}" } else { "{as_points(@low)}-{as_points(@high)}" }
}

// Returns the cells of each row by its name, and checks that the rows are in order of place.
fn printed_rows(report: Report, title: Str) -> Map<Text, List<Text>> {
  rows = report.tables.filter(ranking => ranking.title == title).flat_map(ranking => ranking.rows)
  firsts = rows.filter_map(row => row.cells[0].trim_suffix("*").cut('-').0.to_int())
  by_name = Map.of(rows, row => (row.cells[1], row.cells))
  expect firsts.is_sorted() and by_name.size == rows.size
  by_name
}

// The published cells hold back nothing that's known.
fn check_pupil_cells(outlook: Outlook, report: Report) {
  for age_group in ["U8", "U12"] {
    group = outlook.worst.members.filter(pupil => {
      pupil.age_group == age_group and outlook.worst.facts.any(fact => fact.pupil == pupil.id)
    })

    field: List<List<Span>> =
      group.map(pupil => [outlook.score(pupil), outlook.meetings(pupil), outlook.opponents(pupil)])
    printed = printed_rows(report, age_group)
    expect printed.size == group.size
    for at, pupil in group {
      cells = printed[pupil.id]
      [place, _, _, school, score, direct, opponents, ..] = cells else panic("too few cells")
      has_played = outlook.settled.facts.any(fact => fact.pupil == pupil.id)
      expect place == place_text(field[at], field, has_played)
      expect [score, if direct == "-" { "0.0" } else { direct }, opponents]
        == field[at].map(span => span.text())

      // Where direct meetings apply, somebody in the tie gets something from them.
      tie = field.filter(spans => spans[0] == field[at][0])
      expect (direct == "-") == tie.all(spans => spans[1] == exactly(0))

      (event, round) = outlook.worst.facts.map(fact => (fact.event, fact.round)).max()
        else panic("nobody has played")
      expect school == pupil.schools[event][round]
      check_event_cells(outlook, pupil, cells.last_items(event_count))
    }
  }
}

// Each event shows its own score, and those without brackets make up the total and its tiebreak.
fn check_event_cells(outlook: Outlook, pupil: Member, cells: [Text]) {
  var played = 0, counted = List<Int>()
  for event, cell in cells {
    if outlook.worst.in_event(pupil.id, event).is_empty() {
      expect cell == "-"
      continue
    }

    score = Span {
      low: outlook.worst.event_halves(pupil.id, event),
      high: outlook.best.event_halves(pupil.id, event),
    }

    played += 1
    if cell == score.text() { counted.push(event) } else { expect cell == "({score.text()})" }
  }

  opponents = counted.sum(event => outlook.settled.event_opponents(pupil.id, event))
  expect counted.size == min(played, outlook.worst.best_count)
  expect counted.sum(event => outlook.worst.event_halves(pupil.id, event))
    == outlook.score(pupil).low
  expect [anything, exactly(opponents)].has(outlook.opponents(pupil))
}

fn check_school_cells(outlook: Outlook, report: Report) {
  names = outlook.worst.schools()
  field: List<List<Span>> = names.map(school => [
    Span { low: outlook.worst.school_halves(school), high: outlook.best.school_halves(school) },
  ])
  printed = printed_rows(report, "Schools")
  expect printed.size == names.size
  for at, school in names {
    has_played = not outlook.settled.for_school(school).is_empty()
    expect printed[school]
      == [place_text(field[at], field, has_played), school, field[at][0].text()]
  }
}

// Each unresolved pupil is listed under their round, and no other round is listed.
fn check_disputes(doubts: [Doubt], report: Report) {
  items = report.notices.first_where(notice => notice.title == "Unresolved games")?.items else []
  for doubt in doubts {
    expect items.any(
      item => doubt.is_round_of(item)
        and (item.contains("{doubt.pupil} reports") or item.contains("({doubt.pupil}) reports"))
    )
  }

  expect items.all(item => doubts.any(doubt => doubt.is_round_of(item)))
}

fn Doubt.is_round_of(self, item: Str) -> Bool {
  item.starts_with("Cup {@event + 1}, round {@round + 1}: ")
}

// Whatever the tables give as certain has to be true, and whatever is certain has to be given.
fn check_season(seed: u64, has_spoiled_games: Bool) {
  var rng = random.new(seed)
  model = Model {
    facts: random_facts(edit rng),
    members: random_members(edit rng),
    best_count: 1 + rng.below(event_count),
  }

  var doubts = List<Doubt>()
  written = List.filled_by(event_count, event => List.filled_by(round_count, round => {
    facts = model.facts.filter(fact => fact.event == event and fact.round == round)
    is_spoiled = has_spoiled_games and rng.below(6) == 0
    sheet_of(facts, is_spoiled, edit doubts, edit rng)
  }))

  season = season_of(written, model.best_count)
  pupils = model.members.map(member => roster_entry(member, edit rng))
  roster = Roster { age_groups: ["U8", "U12"], pupils }
  check_pupils(
    model,
    standings.rank(season, roster).flat_map(group => group.rows),
    has_spoiled_games,
  )
  check_schools(model, schools.rank(season, roster), has_spoiled_games)

  (outlook, report) = (Outlook(model, doubts), reports.build(season, roster))
  check_pupil_cells(outlook, report)
  check_school_cells(outlook, report)
  check_disputes(doubts, report)
}

test "repeated, corrected and shuffled lines give exactly the model's tables" {
  set_time_limit(120s)
  for seed in 0..1000 { check_season(u64(seed), has_spoiled_games: false) }
}

test "while games are unresolved, the tables give all that's certain, and nothing else" {
  set_time_limit(120s)
  for seed in 0..2000 { check_season(u64(seed), has_spoiled_games: true) }
}
