// A fake controller and its radios. It makes any change that it's asked for, and fails the test if
// that breaks a rule.
import server/scenarios { FakeResponse, PeerRequest, Peers }
import ./worlds { World }

const restart_time = 90s
const default_timeout = 10m

// What happens when a radio is asked to change. One that `returns_late` outlasts the default
// timeout, and one that `forgets` is back on its old number a minute after it has returned. For one
// that `is_held_up`, the request gets no clear answer, and the test chooses when it takes effect.
// One that `resets` comes back on its `default_number`.
pub type Fate =
  | returns
  | returns_late
  | never_returns
  | rolls_back
  | forgets
  | is_refused
  | is_held_up
  | resets

// The state that a radio is listed in while it restarts. `in_stages` takes the others in turn.
pub type Look = restarting | down | live | in_stages

// One of the ways in which README.md lets a controller show a restart.
pub data Display {
  look: Look = :restarting,
  shows_pending: Bool = false,  // Without this, only a radio that looks live has a pending number.
  shows_new_number: Bool = false,  // The new number is listed from the start of the restart.
  hides_failure: Bool = false,  // A radio that doesn't return keeps its look, and isn't `down`.
}

pub fn each_display() -> Display {
  Display {
    look: each(Look.all),
    shows_pending: each(false, true),
    shows_new_number: each(false, true),
    hides_failure: each(false, true),
  }
}

// A radio goes down by itself, this long after it's first listed as back from a restart.
pub data Outage { after: Duration, lasts: Duration = 24h }

// A radio as it really is, however it's shown.
pub data FakeRadio {
  number: Int,
  state: Text = "live",
  revision: Int = 0,
  pending: Int? = none,
  fate: Fate = :returns,
  default_number: Int = 99,
  previous: Int = 0,
  restarted_at: Moment = Moment.epoch(),
  restart_takes: Duration = restart_time,
  is_outside_restart: Bool = false,  // Someone else began its latest restart.
  outage: Outage? = none,
  listed_back_at: Moment? = none,
}

// Once the radios have been listed so many times, one takes another number at the same revision.
pub data Drift { after_reads: Int, radio: Int, number: Int }

// `changes` has "a9" for a restart of a on 9. By default, the controller doesn't say which number
// a radio is changing to, so only the program's journal knows.
pub shared type Factory {
  pub world: World = World { numbers: [], numbering: [], pairs: [] },
  pub radios: List<FakeRadio> = [],
  pub changes: List<Text> = [],
  pub asked: List<Int> = [],  // The radio of each request for a change, whatever came of it.
  pub asked_at: List<Moment> = [],
  pub token: Text? = none,
  pub display: Display = Display {},
  // Its answer when it makes a change.
  pub acceptance: FakeResponse = FakeResponse { status: 202 },
  pub drift: Drift? = none,
  pub reads: Int = 0,
  pub calls: Int = 0,
  pub timeout: Duration = default_timeout,  // The --timeout that the program is run with.
  pub until: Moment? = none,                // Its --until.
  pub restarts_take: Duration = restart_time,
  pub settle: Duration = 0s,             // Its --settle.
  pub unlisted_returns: List<Int> = [],  // Restarted by this run, and not yet listed as back.
  // When one of those was first listed as back, within its timeout.
  pub last_return: MonotonicTime? = none,
  // For each radio that was listed in an outage, how many requests had come by the first time.
  pub listed_down: Map<Int, Int> = Map(),
}

// Nothing about settling is carried from one run to the next.
pub fn Factory.begin_run(edit self, settle: Duration) {
  (@settle, @unlisted_returns, @last_return) = (settle, [], none)
}

pub fn Factory.install(edit self, world: World) {
  @world = world
  @radios = world.numbers.map(number => FakeRadio { number })
  @unlisted_returns.clear()
}

pub fn Factory.is_renumbered(self) -> Bool {
  @radios.map(radio => radio.number) == @world.numbering.map(number => Int(number))
    and @radios.all(radio => radio.pending is none)
}

fn FakeRadio.advance(edit self, now: Moment) {
  elapsed = now - @restarted_at
  if @pending is some(number) and @state != "live" and elapsed >= @restart_takes {
    if @fate is :never_returns or (@fate is :returns_late and elapsed < 11m) {
      @state = "down"
    } else {
      if @fate is not :rolls_back { @number = number }
      if @fate is :resets { @number = @default_number }
      (@state, @pending) = ("live", none)
    }
  }

  if @fate is :forgets and @revision > 0 and elapsed >= restart_time + 1m { @number = @previous }
}

// Returns true during the outage.
fn FakeRadio.follow_outage(edit self, now: Moment) -> Bool {
  outage = @outage else return false
  if @revision == 0 or @pending is not none { return false }
  since = @listed_back_at else now
  @listed_back_at = since
  @state = if outage.after <= now - since < outage.after + outage.lasts { "down" } else { "live" }
  @state == "down"
}

fn FakeRadio.shown_state(self, display: Display, now: Moment) -> Text {
  if @pending is none or @state == "live" { return @state }
  if @state == "down" and not display.hides_failure { return @state }

  elapsed = now - @restarted_at
  match display.look {
    :in_stages if elapsed < 40s => "live"
    :in_stages if elapsed < 70s => "down"
    :in_stages => "restarting"
    else => display.look.name
  }
}

// It's listed as restarting, and neither the list nor the program's journal says onto what.
fn FakeRadio.hides_number(self, display: Display, now: Moment) -> Bool {
  @is_outside_restart and @shown_state(display, now) == "restarting" and not display.shows_pending
}

fn FakeRadio.reading(self, display: Display, now: Moment) -> Text {
  state = @shown_state(display, now)
  var number = @number, pending = "null"
  if @pending is some(new_number) {
    if display.shows_new_number { number = new_number }
    if display.shows_pending or state == "live" { pending = "{new_number}" }
  }

  "\{\"number\": {number}, \"state\": \"{state}\", \"revision\": {@revision}, "
    + "\"pending_number\": {pending}, \"model\": \"X1\"\}"
}

fn Factory.listing(edit self, now: Moment) -> Text {
  if @drift is some(drift) and drift.after_reads == @reads {
    @radios[drift.radio].number = drift.number
  }

  for at in 0..@radios.size {
    if @radios[at].follow_outage(now) { _ = @listed_down.get_or_insert(at, @asked.size) }
  }

  for at in @unlisted_returns {
    if @radios[at].pending is none and now - @radios[at].restarted_at < @timeout {
      @last_return = Clock.monotonic()
    }
  }

  @unlisted_returns = @unlisted_returns.filter(at => @radios[at].pending is not none)
  @reads += 1
  var entries = List<Text>()
  for at, radio in @radios {
    entries.push("\"{worlds.name(at)}\": {radio.reading(@display, now)}")
  }

  "\{\"radios\": \{{entries.join(", ")}\}\}"
}

fn Factory.change(edit self, request: PeerRequest) -> FakeResponse {
  at = worlds.position(request.text_at("radio"))
  number = request.int_at("number")
  @asked.push(at)
  @asked_at.push(request.at)
  if @until is some(end) { expect end - request.at >= @timeout }
  if @last_return is some(back) { expect Clock.monotonic() - back >= @settle }
  for other in @world.near(at, @radios.size) {
    expect not @radios[other].hides_number(@display, request.at)
  }

  if request.int_at("revision") != @radios[at].revision { return FakeResponse { status: 409 } }
  if @radios[at].fate is :is_refused { return FakeResponse { status: 422, body: "it's locked\n" } }
  if @radios[at].fate is :is_held_up { return FakeResponse { status: 504 } }

  for other in @world.near(at, @radios.size) {
    expect @radios[other].number != number and @radios[other].pending != number
  }

  expect not @world.is_last_live(at, @radios.map(radio => radio.state == "live"))
  expect @radios[at].state == "live" and @radios[at].pending is none

  // Every earlier restart of the program's is over, or has had the whole of its time.
  for radio in @radios {
    if radio.is_outside_restart { continue }
    expect radio.pending is none or request.at - radio.restarted_at >= @timeout
  }

  @restart(at, number, request.at)
  @unlisted_returns.push(at)
  @acceptance
}

fn FakeRadio.restart(edit self, number: Int, now: Moment, takes: Duration, is_outside: Bool) {
  (@state, @pending, @previous) = ("restarting", number, @number)
  (@restarted_at, @restart_takes, @is_outside_restart) = (now, takes, is_outside)
  @revision += 1
  @listed_back_at = none
}

pub fn Factory.restart(edit self, at: Int, number: Int, now: Moment) {
  @radios[at].restart(number, now, @restarts_take, is_outside: false)
  @changes.push("{worlds.name(at)}{number}")
}

// Someone else restarts a radio. That isn't listed in `changes`.
pub fn Factory.outside_restart(edit self, at: Int, number: Int, now: Moment, takes: Duration) {
  @radios[at].restart(number, now, takes, is_outside: true)
}

pub Factory is Peers {
  fn respond(edit self, request: PeerRequest) -> FakeResponse {
    @calls += 1
    if request.header("authorization") != @token.map(token => "Bearer {token}") {
      return FakeResponse { status: 401 }
    }

    for edit radio in @radios { radio.advance(request.at) }
    match request.route {
      ["GET", "radios"] => FakeResponse { body: @listing(request.at) }
      ["POST", "changes"] => @change(request)
      else => FakeResponse { status: 404 }
    }
  }
}
