// Sees one change through: waits for its turn, asks for it, and waits for its radio to return.
part of rollout

type Outcome =
  | confirmed
  | rolled_back(Number)
  | astray(number: Number, clashes: List<Text>)  // It's on neither its old number nor the new one.
  | unconfirmed
  | not_taken(reason: Text)
  | overtaken  // It wasn't sent, because the radios had changed since it was planned.
  | too_late   // It wasn't sent, because the window was closing.

// Sees a change through, and prints it and how it ended.
fn Rollout.carry_out(edit self, request: Request) -> Outcome {
  // This wait comes first, so that it's printed between the two changes that it separates.
  @let_settle(request)
  Console.print(report.describe(@session.site, request.entry.change()))
  @in_hand = request.entry.radio
  outcome = @deliver(request)
  @in_hand = none
  Console.print("  {describe(outcome)}")
  outcome
}

// The time for asking only starts when it's this change's turn.
fn Rollout.deliver(edit self, request: Request) -> Outcome {
  is_in_doubt = @session.is_open(request.entry)
  @await_turn(request)

  now = Clock.monotonic()
  deadline = now + @timing.timeout
  if is_in_doubt { @repeat(request, now, deadline) } else { @ask(request, deadline) }
}

// Asks for a new change, and again until the deadline while the controller is busy. Nothing can
// have come of it yet, so it may still be called off.
fn Rollout.ask(edit self, request: Request, deadline: MonotonicTime) -> Outcome {
  loop {
    answer = @send(request) else {
      return if @fits_once_settled(request.room_needed) { :overtaken } else { :too_late }
    }

    now = Clock.monotonic()
    match answer {
      :accepted => break
      :busy(_) if now < deadline => @pause()
      :busy(reason) | :refused(reason) => return :not_taken(reason)
      :unknown(reason) => {
        Console.print("  no clear answer from the controller: {reason}")
        if now >= deadline { break }
        @pause()
        return @repeat(request, now, deadline)
      }
    }
  }

  @await_return(request.entry)
}

// Repeats a request in doubt until the deadline. It may arrive at any time, so it's never called
// off. Asking twice can't restart the radio twice, because the revision is the same.
fn Rollout.repeat(
  edit self,
  original: Request,
  in_doubt_since: MonotonicTime,
  deadline: MonotonicTime,
) -> Outcome {
  // A loan may arrive anyway, so it's repeated even if the rest of its circle no longer fits.
  request = Request { ..original, room_needed: 1 }
  var asked_at = in_doubt_since
  loop {
    answer = @send(request) else {
      if not @fits_once_settled(1) { @postpone(request.entry) }
      if not @postpone_if_held_up(request.entry) { break }

      // No other radio may restart until the last request has had its time, so keep trying.
      if Clock.monotonic() - asked_at >= @timing.timeout { return @give_up_on(request.entry) }
      @pause_while_held_up(request)
      continue
    }

    asked_at = Clock.monotonic()
    match answer {
      :busy(_) | :unknown(_) if asked_at < deadline => @pause()
      :accepted | :unknown(_) => break
      :busy(reason) | :refused(reason) => {
        Console.print("  the controller didn't take it again: {reason}")
        break
      }
    }
  }

  @await_return(request.entry)
}

// The next `send` reads the radios, which is enough if nothing has to settle. Otherwise they're
// read here too: `send` reads nothing while the floor settles, and if its own reading were the
// first to show an earlier change's return, the request would follow that at once.
fn Rollout.pause_while_held_up(edit self, request: Request) {
  if @timing.settle == 0s { return @pause() }
  @poll()
  @await_turn(request)
}

// Makes one request, if the floor has settled and the session allows it. Returns none if it wasn't
// sent.
fn Rollout.send(edit self, request: Request) -> Answer? {
  claim before Session.request(_, _, _) { last Rollout.time_to_settle returned left and left == 0s }

  claim after Session.request(_, _, _) returned _ { notes_returns_since(old self) }

  if @time_to_settle() > 0s { return none }
  awaited = @awaited()
  answer = patiently(@timing.timeout, @poll_interval, () => @session.request(request, @timing))
  @note_returns(awaited)
  if answer is not none { _ = @postponed.swap_remove(request.entry.radio) }
  answer
}

// Waits for the other radios' changes that are ahead of this one, and then for any of those radios
// that came back to settle.
fn Rollout.await_turn(edit self, request: Request) {
  while @session.change_ahead_of(request.entry.radio, @timing.timeout) is some(earlier) {
    Console.print("  waiting for an earlier change to {earlier.radio}")
    _ = @await_return(earlier)
  }

  @let_settle(request)
}

// The time starts again when the restart is first seen to have begun.
fn Rollout.await_return(edit self, entry: Entry) -> Outcome {
  var since = Clock.monotonic(), has_begun = @session.has_begun(entry)
  while @session.is_open(entry) {
    if not has_begun and @session.has_begun(entry) {
      (since, has_begun) = (Clock.monotonic(), true)
    }

    if Clock.monotonic() - since >= @timing.timeout { return @give_up_on(entry) }
    @poll()
  }

  number = @session.reading(entry.radio).number
  if number == entry.to { return :confirmed }
  if number == entry.from { return :rolled_back(number) }
  :astray(number, @session.clashes_with(entry.radio))
}

fn Rollout.give_up_on(edit self, entry: Entry) -> Outcome {
  @session.give_up_on(entry.radio, @timing.timeout)
  :unconfirmed
}

fn describe(outcome: Outcome) -> Text {
  match outcome {
    :confirmed => "confirmed"
    :rolled_back(number) | :astray(number, []) => "failed: it came back on {number}"
    :astray(number, clashes) =>
      "failed: it came back on {number}, which clashes with {clashes.join(" and ")}"
    :unconfirmed => "not confirmed in time, so both numbers stay reserved"
    :not_taken(reason) => "failed: the controller didn't take it: {reason}"
    :overtaken => "not sent, because the radios have changed"
    :too_late => "not sent, because the window is closing"
  }
}
