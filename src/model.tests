// Compares the tables with a slow model, on random seasons. The model works in whole half points
// from what really happened, and never sees a sheet.
import random
import time { Date }
import ./places { Place }
import ./rosters { Pupil, Roster, Transfer }
import ./samples { season_of }
import ./schools
import ./standings
import ./points

// ## What really happened

table Kind    | words: Str     | mine: Int | theirs: Int | is_played: Bool | counts_own_score: Bool {
  won         | "win"          | 2         | 0           | true            | false
  drew        | "draw"         | 1         | 1           | true            | false
  lost        | "loss"         | 0         | 2           | true            | false
  waited      | "forfeit_win"  | 2         | 0           | false           | true
  stayed_away | "forfeit_loss" | 0         | 0           | false           | false
  bye         | "bye"          | 2         | 0           | false           | true
  half_bye    | "half_bye"     | 1         | 0           | false           | true
}

// One pupil's part in one round. `rival` is empty for a bye.
data Fact { event: Int, round: Int, pupil: Text, rival: Text, kind: Kind }

const event_count = 3
const round_count = 3

const game_kinds: List<(Kind, Kind)> = [
  (:won, :lost),
  (:won, :lost),
  (:won, :lost),
  (:drew, :drew),
  (:waited, :stayed_away),
  (:stayed_away, :stayed_away),
]

fn random_facts(edit rng: random.Rng) -> List<Fact> {
  var facts = List<Fact>()
  for event in 0..event_count {
    for round in 0..round_count {
      var waiting: List<Text> = ["ani", "bab", "gor", "dav", "eva", "guest"]
      rng.shuffle(edit waiting)
      while waiting.pop() is some(pupil) {
        if rng.below(4) > 0 and waiting.pop() is some(rival) {
          (mine, theirs) = game_kinds[rng.below(game_kinds.size)]
          facts.push(Fact { event, round, pupil, rival, kind: mine })
          facts.push(Fact { event, round, pupil: rival, rival: pupil, kind: theirs })
        } else if rng.below(2) == 0 {
          kind: Kind = if rng.below(2) == 0 { :bye } else { :half_bye }
          facts.push(Fact { event, round, pupil, rival: "", kind })
        }
      }
    }
  }

  facts
}

// A pupil of the district. `schools` has where they were on each day of each event's month, up to
// the day after its last round.
data Member { id: Text, age_group: Text, schools: List<List<Text>> }

const school_names: List<Text> = ["Ashtarak", "Byurakan", "Oshakan", "Parpi"]

fn random_school(edit rng: random.Rng) -> Text { school_names[rng.below(school_names.size)] }

// Some of the players are left out, and so are guests. The spectator never plays.
fn random_members(edit rng: random.Rng) -> List<Member> {
  var members = List<Member>()
  for id in ["ani", "bab", "gor", "dav", "eva", "spectator"] {
    if rng.below(10) == 0 { continue }
    var school = random_school(edit rng)
    attended = List.filled_by(event_count, _ => List.filled_by(round_count + 1, _ => {
      if rng.below(6) == 0 { school = random_school(edit rng) }
      copy school
    }))

    age_group = if rng.below(6) == 0 { "U8" } else { "U12" }
    members.push(Member { id, age_group, schools: attended })
  }

  rng.shuffle(edit members)
  members
}

// ## The model

type Model { facts: List<Fact>, members: List<Member>, best_count: Int }

fn Model.in_event(self, pupil: Str, event: Int) -> List<Fact> {
  @facts.filter(fact => fact.pupil == pupil and fact.event == event)
}

fn Model.event_halves(self, pupil: Str, event: Int) -> Int {
  @in_event(pupil, event).sum(fact => fact.kind.mine)
}

fn Model.event_opponents(self, pupil: Str, event: Int) -> Int {
  @in_event(pupil, event).sum(fact => {
    if fact.kind.is_played { return @event_halves(fact.rival, event) }
    if fact.kind.counts_own_score { @event_halves(pupil, event) } else { 0 }
  })
}

// Tries every choice of events, and returns the best one's points and opponents' scores.
fn Model.total(self, pupil: Str) -> (Int, Int) {
  var best = (0, 0)
  for choice in 0..(1 << event_count) {
    chosen =
      List.filled_by(event_count, event => event).filter(event => ((choice >> event) & 1) == 1)
    total = (
      chosen.sum(event => @event_halves(pupil, event)),
      chosen.sum(event => @event_opponents(pupil, event)),
    )
    if chosen.size <= @best_count and total > best { best = total }
  }

  best
}

fn Model.rivals(self, pupil: Member) -> List<Member> {
  @members.filter(rival => {
    rival.id != pupil.id
      and rival.age_group == pupil.age_group
      and @facts.any(fact => fact.pupil == rival.id)
  })
}

fn Model.games(self, pupil: Member, rival: Member) -> List<Fact> {
  @facts.filter(fact => fact.pupil == pupil.id and fact.rival == rival.id and fact.kind.is_played)
}

fn Model.meetings(self, pupil: Member) -> Int {
  level = @rivals(pupil).filter(rival => @total(rival.id).0 == @total(pupil.id).0)
  tie = level + [pupil]
  if tie.any(a => tie.any(b => a.id != b.id and @games(a, b).is_empty())) { return 0 }
  level.sum(rival => 1 + @games(pupil, rival).sum(game => game.kind.mine - game.kind.theirs).sign())
}

fn Model.merit(self, pupil: Member) -> (Int, Int, Int) {
  (earned, opponents) = @total(pupil.id)
  (earned, @meetings(pupil), opponents)
}

fn Model.for_school(self, school: Str) -> List<Fact> {
  @facts.filter(fact => @members.any(member => {
    member.id == fact.pupil and member.schools[fact.event][fact.round] == school
  }))
}

fn Model.school_halves(self, school: Str) -> Int { @for_school(school).sum(fact => fact.kind.mine) }

fn Model.schools(self) -> List<Text> {
  school_names.filter(school => not @for_school(school).is_empty())
}

// ## What the servers send

// The transfers are listed in any order, and some of them twice.
fn roster_entry(member: Member, edit rng: random.Rng) -> Pupil {
  first_school = random_school(edit rng)
  var current = first_school, transfers = List<Transfer>()
  for month, days in member.schools {
    for day, school in days {
      if school == current { continue }
      date = Date.of(2027, month + 1, day + 1) else panic("too many events or rounds")
      for _ in 0..=rng.below(2) { transfers.push(Transfer { date, to: school }) }
      current = school
    }
  }

  rng.shuffle(edit transfers)
  Pupil { id: member.id, name: member.id, age_group: member.age_group, first_school, transfers }
}

// The fact is written truly in the end, but perhaps twice, or as a correction of a wrong line.
fn true_lines(fact: Fact, edit rng: random.Rng) -> List<Text> {
  line = "{fact.pupil} {fact.kind.words} {fact.rival}"
  match rng.below(4) {
    0 => [line, line]
    1 => ["{fact.pupil} win nobody", "{fact.pupil} bye #1", "{line} #2"]
    else => [line]
  }
}

// One side of a game is missing, contradicts itself or names the wrong opponent.
fn spoiled_lines(fact: Fact, edit rng: random.Rng) -> List<Text> {
  match rng.below(3) {
    0 => []
    1 => ["{fact.pupil} win {fact.rival}", "{fact.pupil} draw {fact.rival}"]
    else => ["{fact.pupil} {fact.kind.words} {if fact.pupil == "ani" { "bab" } else { "ani" }}"]
  }
}

fn sheet_of(facts: [Fact], is_spoiled: Bool, edit rng: random.Rng) -> Text {
  spoiled = if is_spoiled { facts.find_where(fact => fact.rival != "") } else { none }
  var lines: List<Text> = ["spectator absent"]
  for at, fact in facts {
    lines += if spoiled == at { spoiled_lines(fact, edit rng) } else { true_lines(fact, edit rng) }
  }

  rng.shuffle(edit lines)
  lines.join(",")
}

// ## The comparison

fn as_points(halves: Int) -> points.Points { points.Points.units(5 * halves) }

// The true place is within the span that's given, and a final one is exactly that.
fn check_place(place: Place, first: Int, last: Int) {
  expect place.first <= first and last <= place.last
  if not place.is_provisional { expect (place.first, place.last) == (first, last) }
}

fn check_pupils(model: Model, rows: [standings.PupilRow], has_spoiled_games: Bool) {
  players = model.members.filter(pupil => model.facts.any(fact => fact.pupil == pupil.id))
  expect rows.size == players.size
  for pupil in players {
    row = rows.first_where(row => row.contender.pupil.id == pupil.id)
      else panic("a pupil is missing")
    total = row.contender.total
    merit = model.merit(pupil)
    rivals = model.rivals(pupil).map(rival => model.merit(rival))
    (first, last) =
      (1 + rivals.count(rival => rival > merit), 1 + rivals.count(rival => rival >= merit))

    expect total.score.low <= as_points(merit.0) <= total.score.high
    if row.meetings.value() is some(earned) { expect earned == as_points(merit.1) }
    if total.opponents is some(opponents) { expect opponents == as_points(merit.2) }
    check_place(row.place, first, last)
    if not has_spoiled_games {
      expect total.score.is_exact() and not row.place.is_provisional
      expect row.meetings is not :unresolved and total.opponents is not none
    }
  }
}

fn check_schools(model: Model, rows: [schools.SchoolRow], has_spoiled_games: Bool) {
  totals = model.schools().map(school => model.school_halves(school))
  expect has_spoiled_games or rows.size == totals.size
  for school in model.schools() {
    row = rows.first_where(row => row.name == school) else panic("a school is missing")
    earned = model.school_halves(school)
    expect row.score.low <= as_points(earned) <= row.score.high
    check_place(
      row.place,
      first: 1 + totals.count(total => total > earned),
      last: totals.count(total => total >= earned),
    )
    expect has_spoiled_games or (row.score.is_exact() and not row.place.is_provisional)
  }
}

// Whatever the tables give as certain has to be true, and with no spoiled games all of it is
// certain.
fn check_season(seed: u64, has_spoiled_games: Bool) {
  var rng = random.new(seed)
  model = Model {
    facts: random_facts(edit rng),
    members: random_members(edit rng),
    best_count: 1 + rng.below(event_count),
  }

  written = List.filled_by(event_count, event => List.filled_by(round_count, round => {
    facts = model.facts.filter(fact => fact.event == event and fact.round == round)
    is_spoiled = has_spoiled_games and rng.below(6) == 0
    sheet_of(facts, is_spoiled, edit rng)
  }))

  season = season_of(written, model.best_count)
  pupils = model.members.map(member => roster_entry(member, edit rng))
  roster = Roster { age_groups: ["U8", "U12"], pupils }
  check_pupils(
    model,
    standings.rank(season, roster).flat_map(group => group.rows),
    has_spoiled_games,
  )
  check_schools(model, schools.rank(season, roster), has_spoiled_games)
}

test "repeated, corrected and shuffled lines give exactly the model's tables" {
  for seed in 0..1000 { check_season(u64(seed), has_spoiled_games: false) }
}

test "while games are unresolved, nothing that's given as certain turns out wrong" {
  for seed in 0..2000 { check_season(u64(seed), has_spoiled_games: true) }
}
