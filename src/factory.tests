// A fake controller and its radios.
import server/scenarios { FakeResponse, PeerRequest, Peers }
import ./worlds { World }

pub data FakeRadio { number: Int, state: Text = "live", revision: Int = 0, pending: Int? = none }

pub shared type Factory { pub radios: List<FakeRadio> = [], pub token: Text? = none }

pub fn Factory.install(edit self, world: World) {
  @radios = world.numbers.map(number => FakeRadio { number })
}

fn FakeRadio.reading(self) -> Text {
  pending = if @pending is some(number) { "{number}" } else { "null" }
  "\{\"number\": {@number}, \"state\": \"{@state}\", \"revision\": {@revision}, "
    + "\"pending_number\": {pending}, \"model\": \"X1\"\}"
}

fn Factory.listing(self) -> Text {
  var entries = List<Text>()
  for at, radio in @radios { entries.push("\"{worlds.name(at)}\": {radio.reading()}") }
  "\{\"radios\": \{{entries.join(", ")}\}\}"
}

pub Factory is Peers {
  fn respond(edit self, request: PeerRequest) -> FakeResponse {
    if request.header("authorization") != @token.map(token => "Bearer {token}") {
      return FakeResponse { status: 401 }
    }

    match request.route {
      ["GET", "radios"] => FakeResponse { body: @listing() }
      else => FakeResponse { status: 404 }
    }
  }
}
