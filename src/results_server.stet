// Fetches a season's calendar and all of its round sheets.
import error
import json { Json }
import settings
import tasks
import time { Date }
import web
import ./best_events { EventCount }
import ./path_ids { EventId }
import ./rounds { Round }
import ./seasons { Event, ScheduledRound, Season }
import ./sheets { Sheet }

const max_calls_at_once = 4

// `rounds` has the date of each round.
data Listing { id: EventId, name: Text, rounds: List<Date> }
  where not rounds.is_empty(), "an event needs at least one round"

// An event that was listed twice would have its games counted twice.
data Calendar { name: Text, best_events: EventCount, events: List<Listing> }
  where Set.of(events.map(event => event.id)).size == events.size, "an event's id is listed twice"

Calendar is Json

pub type ResultsServer { api: web.Client }

pub fn configured() -> ResultsServer {
  url = settings.url("RESULTS_URL") else fail error.other("RESULTS_URL isn't set")
  ResultsServer { api: web.Client { site: web.site(url), retry: web.Retry {} } }
}

// Only a 404 means that the sheet is still to come. After any other failure it may well have games.
fn ResultsServer.sheet(self, season: Str, event: Str, round: Int) -> Sheet {
  @api.get_json<Sheet>("/seasons/{season}/events/{event}/rounds/{round}") catch e {
    // The cause `:missing` would cover a 410 too, which is a sheet that has been taken away.
    if e.code != "404" { fail error.other("event {event}, round {round}: {e}") }
    Sheet { complete: false, lines: [] }
  }
}

fn ResultsServer.event(self, season: Str, listing: Listing) -> Event {
  scheduled = tasks.map_index(listing.rounds.size, max_tasks: max_calls_at_once, index => {
    sheet = @sheet(season, listing.id, index + 1)
    ScheduledRound {
      date: listing.rounds[index],
      is_complete: sheet.complete,
      games: Round(sheet.lines),
    }
  })

  Event { name: listing.name, rounds: scheduled }
}

pub fn ResultsServer.season(self, season: Str) -> Season {
  calendar = @api.get_json<Calendar>(
    "/seasons/{season}/calendar"
  ) catch error.Error { cause: :missing, .. } {
    fail error.other("the server has no season {season}")
  }

  events = calendar.events.map(listing => @event(season, listing))
  Season { name: calendar.name, best_events: calendar.best_events, events }
}
