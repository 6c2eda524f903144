// Fetches a season's roster.
import error
import settings
import web
import ./rosters { Roster }

pub type RosterService { api: web.Client }

// The roster has children's details, so the service may want a token.
pub fn configured() -> RosterService {
  url = settings.url("ROSTER_URL") else fail error.other("ROSTER_URL isn't set")
  auth = if settings.has("ROSTER_TOKEN") { web.bearer_from_env("ROSTER_TOKEN", url) } else { none }
  RosterService { api: web.Client { site: web.site(url), auth, retry: web.Retry {} } }
}

pub fn RosterService.roster(self, season: Str) -> Roster {
  @api.get_json<Roster>("/rosters/{season}") catch error.Error { cause: :missing, .. } {
    fail error.other("the server has no season {season}")
  }
}
