// A fake controller and its radios. It makes any change that it's asked for, and fails the test if
// that breaks a rule.
import server/scenarios { FakeResponse, PeerRequest, Peers }
import ./worlds { World }

const restart_time = 90s

// What happens when a radio is asked to change. One that `returns_late` outlasts the default
// timeout, and one that `forgets` is back on its old number a minute after it has returned.
pub type Fate = returns | returns_late | never_returns | rolls_back | forgets | is_refused

pub data FakeRadio {
  number: Int,
  state: Text = "live",
  revision: Int = 0,
  pending: Int? = none,
  fate: Fate = :returns,
  previous: Int = 0,
  restarted_at: Moment = Moment.epoch(),
}

// `changes` has "a9" for a restart of a on 9. Unless it `shows_pending`, the controller doesn't say
// which number a radio is changing to, so only the program's journal knows.
pub shared type Factory {
  pub world: World = World { numbers: [], numbering: [], pairs: [] },
  pub radios: List<FakeRadio> = [],
  pub changes: List<Text> = [],
  pub token: Text? = none,
  pub shows_pending: Bool = false,
}

pub fn Factory.install(edit self, world: World) {
  @world = world
  @radios = world.numbers.map(number => FakeRadio { number })
}

pub fn Factory.is_renumbered(self) -> Bool {
  @radios.map(radio => radio.number) == @world.numbering.map(number => Int(number))
    and @radios.all(radio => radio.pending is none)
}

fn FakeRadio.advance(edit self, now: Moment) {
  elapsed = now - @restarted_at
  if @pending is some(number) and @state != "live" and elapsed >= restart_time {
    if @fate is :never_returns or (@fate is :returns_late and elapsed < 11m) {
      @state = "down"
    } else {
      if @fate is not :rolls_back { @number = number }
      (@state, @pending) = ("live", none)
    }
  }

  if @fate is :forgets and @revision > 0 and elapsed >= restart_time + 1m { @number = @previous }
}

fn FakeRadio.reading(self, shows_pending: Bool) -> Text {
  pending = if shows_pending and @pending is some(number) { "{number}" } else { "null" }
  "\{\"number\": {@number}, \"state\": \"{@state}\", \"revision\": {@revision}, "
    + "\"pending_number\": {pending}, \"model\": \"X1\"\}"
}

fn Factory.listing(self) -> Text {
  var entries = List<Text>()
  for at, radio in @radios {
    entries.push("\"{worlds.name(at)}\": {radio.reading(@shows_pending)}")
  }

  "\{\"radios\": \{{entries.join(", ")}\}\}"
}

fn Factory.change(edit self, request: PeerRequest) -> FakeResponse {
  at = worlds.position(request.text_at("radio"))
  number = request.int_at("number")
  if request.int_at("revision") != @radios[at].revision { return FakeResponse { status: 409 } }
  if @radios[at].fate is :is_refused { return FakeResponse { status: 422, body: "it's locked\n" } }

  for other in @world.near(at, @radios.size) {
    expect @radios[other].number != number and @radios[other].pending != number
  }

  expect not @world.is_last_live(at, @radios.map(radio => radio.state == "live"))
  expect @radios[at].state == "live" and @radios.all(radio => radio.state != "restarting")

  edit radio = @radios[at]
  (radio.state, radio.pending, radio.previous) = ("restarting", number, radio.number)
  radio.revision += 1
  radio.restarted_at = request.at
  @changes.push("{worlds.name(at)}{number}")
  FakeResponse { status: 202 }
}

pub Factory is Peers {
  fn respond(edit self, request: PeerRequest) -> FakeResponse {
    if request.header("authorization") != @token.map(token => "Bearer {token}") {
      return FakeResponse { status: 401 }
    }

    for edit radio in @radios { radio.advance(request.at) }
    match request.route {
      ["GET", "radios"] => FakeResponse { body: @listing() }
      ["POST", "changes"] => @change(request)
      else => FakeResponse { status: 404 }
    }
  }
}
