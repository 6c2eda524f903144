// The ids of seasons and events, each of which becomes one part of an address.
import web

pub type SeasonId = Text where fits_in_a_path(it), "isn't a season's id"
pub type EventId = Text where fits_in_a_path(it), "isn't an event's id"

// A server could take an id such as "autumn/" or "./autumn" for another one. "2026/27" is fine.
fn fits_in_a_path(id: Str) -> Bool { web.path_safe(id, keep_slashes: true) == id }
