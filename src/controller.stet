// The radio controller's HTTP API, which README.md describes.
import error
import json { Json }
import printf
import settings
import web
import ./site { Number, Site }

// `address` is all of CONTROLLER_URL, since a path or a query may be what tells two controllers
// apart. The token is only in `api`.
pub type Controller { pub readonly address: Text, api: web.Client }

pub type State = live | restarting | down

// What the controller says of one radio. `revision` rises whenever it accepts a change to it.
pub data Reading { number: Number, state: State, revision: Int, pending_number: Number? = none }

pub type Readings = Map<Text, Reading>

data RadioList is Json { radios: Readings }

// The radios' actual state can't be learned.
pub data Unreadable { reason: Text }

pub fn from_settings() -> Controller {
  url = settings.url("CONTROLLER_URL") else fail error.other("CONTROLLER_URL isn't set")
  var api = web.Client { site: web.site(url), timeout: 10s }
  if settings.has("CONTROLLER_TOKEN") { api.auth = web.bearer_from_env("CONTROLLER_TOKEN", url) }
  Controller { address: Str(url), api }
}

// Returns a reading of each of the site's radios.
pub fn Controller.read(self, site: Site) -> Readings {
  // The safety rules look at the radios that were read, so none may be missing.
  claim if succeeds {
    every name: Text { result.has(name) == site.numbering.has(name) }
  }

  api = web.Client { ..@api, retry: web.Retry { statuses: [429, 500, 502, 503, 504] } }
  response = api.request("/radios", web.Request {
    headers: [("cache-control", "no-cache")],
  }) catch e {
    fail Unreadable { reason: e.operator_message() }
  }

  list = json.decode_strict<RadioList>(response.body, ignores_unknown_names: true) catch e {
    fail Unreadable { reason: "its list of radios is invalid: {e}" }
  }

  check_same_radios(site, list.radios)
  list.radios
}

// Nothing is safe near a radio whose number is unknown, and one that's off the map may be anywhere.
fn check_same_radios(site: Site, readings: Readings) {
  claim if succeeds {
    every name, _ in site.numbering { readings.has(name) }
  }

  claim if succeeds {
    every name, _ in readings { site.numbering.has(name) }
  }

  for name, _ in site.numbering {
    if not readings.has(name) {
      fail Unreadable { reason: "it doesn't list the radio {name}" }
    }
  }

  for name, _ in readings {
    if not site.numbering.has(name) {
      fail Unreadable { reason: "its radio {json.quote(name)} isn't in the neighbor map" }
    }
  }
}

data ChangeRequest is Json { radio: Text, number: Number, revision: Int }

// After `busy` or `refused`, the request has had no effect and never will. After `unknown`, it may
// have had one, or may have one at any later time.
pub type Answer = accepted | unknown(Text) | busy(Text) | refused(Text)

// Asks once for a radio to be restarted on a new number. The HTTP client mustn't retry this, since
// a restart that was safe at the first try may not be at the next.
pub fn Controller.request_change(self, radio: Text, number: Number, revision: Int) -> Answer {
  body = json.encode(ChangeRequest { radio, number, revision })
  outcome = @api.send("/changes", web.Request { method: "POST", body: :json(body) })
  if outcome.status() is some(200..=299) { return :accepted }

  reason = explain(outcome)
  if not outcome.shows_not_done() { return :unknown(reason) }
  if outcome.status() is none | some(408 | 429 | 500..=599) {
    :busy(reason)
  } else {
    :refused(reason)
  }
}

fn explain(outcome: web.SendResult) -> Text {
  :response(response) = outcome else return outcome.describe()
  words = printf.replace_control_chars(response.lossy_text().trim().first_bytes(200))
  "status {response.status} {words}".trim()
}
