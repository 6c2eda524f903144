// A season of tournaments, with as much of each round as has been published.
import time { Date }
import ./best_events { EventCount }
import ./places { Merit, Place }
import ./rounds { Round }

// `is_complete` is false if the round's sheet is missing or still being filled in.
pub data ScheduledRound { date: Date, is_complete: Bool, games: Round }

pub data Event { name: Text, rounds: List<ScheduledRound> }

pub data Season { name: Text, best_events: EventCount, events: List<Event> }

fn Season.is_complete(self) -> Bool {
  @events.all(event => event.rounds.all(round => round.is_complete))
}

// Returns the date of the latest round that has any results.
pub fn Season.last_played(self) -> Date? {
  played =
    @events.flat_map(event => event.rounds.filter(round => not round.games.players().is_empty()))
  played.map(round => round.date).max()
}

pub spec fn Season.has_all_sheets(self) -> Bool {
  every event in @events {
    every round in event.rounds { round.is_complete }
  }
}

pub spec fn schedule(events: [Event]) -> [ScheduledRound] { events.flat_map(event => event.rounds) }

pub spec fn schedule_could_become(now: [ScheduledRound], later: [ScheduledRound]) -> Bool {
  now.size == later.size and every at, round in now {
    later[at].date == round.date
      and later[at].is_complete == round.is_complete
      and round.games.could_become(later[at].games)
  }
}

// Whether deciding some or all of the unresolved games could turn this season into the other.
pub spec fn Season.could_become(self, later: Season) -> Bool {
  later.best_events == @best_events
    and later.events.size == @events.size
    and every at, event in @events { schedule_could_become(event.rounds, later.events[at].rounds) }
}

pub proof fn sheets_stay(now: Season, later: Season) {
  require now.could_become(later)

  claim later.has_all_sheets() == now.has_all_sheets()
}

pub proof fn schedules_line_up(now: [Event], later: [Event]) {
  require now.size == later.size
  require every at, event in now { schedule_could_become(event.rounds, later[at].rounds) }

  claim schedule_could_become(schedule(now), schedule(later))

  if now.size > 0 {
    spec last = now.size - 1
    schedules_line_up(now[..last], later[..last])
  }
}

pub fn Season.place(self, merit: Merit, field: [Merit]) -> Place {
  // Anybody could play in a round that's still to come, so no place is final before the last one.
  claim result.is_of(merit, field, is_over: @has_all_sheets())

  // The span is left alone, and a provisional mark is never dropped.
  spec by_merit = places.place(merit, field)
  claim result.first == by_merit.first, result.last == by_merit.last
  claim result.is_provisional or not by_merit.is_provisional

  so_far = places.place(merit, field)
  Place { ..so_far, is_provisional: so_far.is_provisional or not @is_complete() }
}
