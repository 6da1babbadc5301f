// Notes when a radio is seen back from its change, and lets the floor settle before the next
// request.
part of rollout

// A radio that the run was waiting for, and saw back from its change.
data Return { radio: Text, seen_at: MonotonicTime }

// Returns how much longer no request may be sent.
fn Rollout.time_to_settle(self) -> Duration {
  claim if @last_return is some(back) {
    last Clock.monotonic returned now and (result == 0s) == (now - back.seen_at >= @timing.settle)
  }

  back = @last_return else return 0s
  max(@timing.settle - (Clock.monotonic() - back.seen_at), 0s)
}

fn Rollout.settled_at(self) -> Moment { Clock.now() + @time_to_settle() }

// Waits for the floor to settle, but only if this change could be sent next.
fn Rollout.let_settle(self, request: Request) {
  back = @last_return else return
  if @time_to_settle() == 0s or not @fits_once_settled(request.room_needed) { return }
  if @session.change_ahead_of(request.entry.radio, @timing.timeout) is not none { return }
  if not @session.may_send(request.entry) { return }

  Console.print("Waiting for {back.radio} to settle")
  sleep(@time_to_settle())
}

// Returns the changes that the run is waiting for, which the next reading may show to be over.
fn Rollout.awaited(self) -> List<Entry> {
  @session.open.filter(
    entry => entry.radio == @in_hand or @session.is_awaited(entry, @timing.timeout)
  )
}

spec fn notes_returns_since(earlier: Rollout) -> Bool {
  any Rollout.note_returns(_, awaited) returned _ { awaited == earlier.awaited() }
}

fn Rollout.note_returns(edit self, awaited: [Entry]) {
  // The time starts again if one of these has left the journal, and otherwise runs on.
  claim if every entry in awaited { @session.is_open(entry) } {
    @last_return == old @last_return
  } else {
    last Clock.monotonic returned now and @last_return is some(back) and back.seen_at == now
  }

  if awaited.last_where(entry => not @session.is_open(entry)) is some(back) {
    @last_return = Return { radio: back.radio, seen_at: Clock.monotonic() }
  }
}
