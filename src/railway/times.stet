// The rules on times: every stop has one or none has, and no train goes back in time.
part of railway

// The first stop in the input decides whether they all have times.
data FirstStop { line: Line, has_time: Bool }

// This is none until the first stop.
spec fn Railway.has_times(self) -> Bool? { @first_stop?.has_time }

spec fn is_left_before(call: Call, stop: Stop) -> Bool {
  times = call.times else return stop.arrives is none
  stop.arrives is some(arrives) and times.leaves < arrives
}

// Every call that any of the train's coaches has left, it left before the time of this stop.
spec fn Railway.has_left_in_time(self, train: Train, stop: Stop) -> Bool {
  every gone in @departed {
    share_no_coach(gone.call.train, train) or is_left_before(gone.call, stop)
  }
}

// The train, if it's standing, leaves before the time of this stop.
spec fn Railway.leaves_in_time(self, name: Text, stop: Stop) -> Bool {
  @has_times() == (stop.arrives is not none)
    and if @standing.get(name) is some(here) { is_left_before(here.call, stop) }
}

// Settles when the train leaves for this stop, which has to be before it gets there.
fn Railway.settle_departure(edit self, name: Str, stop: Stop, line: Line) {
  claim if succeeds { @leaves_in_time(name, stop) }
  claim every id: CoachId {
    every train: Text { @is_in(id, train) == (old self).is_in(id, train) }
  }

  @check_all_or_no_times(stop, line)
  if stop.leave is some(leave) { @wait(name, leave) }

  here = @standing.get(name) else return
  times = here.call.times else return
  if stop.arrives is some(arrives) and arrives <= times.leaves {
    fail line.mistake(
      "{name} has to arrive after it leaves its last stop, at {for_editor(times.leaves)}"
    )
  }
}

fn Railway.check_all_or_no_times(edit self, stop: Stop, line: Line) {
  has_time = stop.arrives is not none
  first = @first_stop else {
    @first_stop = FirstStop { line, has_time }
    return
  }

  if has_time != first.has_time {
    (timed, untimed) = if has_time { (line, first.line) } else { (first.line, line) }
    fail untimed.mistake("this stop needs a time, because the one at {timed.place()} has one")
  }
}

fn Railway.wait(edit self, name: Str, leave: Leave) {
  claim every id: CoachId {
    every train: Text { @is_in(id, train) == (old self).is_in(id, train) }
  }

  edit here =
    @standing.get(name) else fail leave.line.mistake("{name} has to stop before it can leave")
  times = here.call.times else fail leave.line.mistake("a 'leave' needs times at the stops")
  if leave.time < times.arrives {
    fail leave.line.mistake("{name} can't leave before it arrives, at {for_editor(times.arrives)}")
  }

  here.call.times = Times { ..times, leaves: leave.time }
}

// A train leaves in the minute that it arrives, until a `leave` says otherwise.
fn times_on_arrival(stop: Stop) -> Times? {
  stop.arrives.map(arrives => Times { arrives, leaves: arrives })
}

// A train can only join one that's already there.
fn check_arrives_later(name: Str, stop: Stop, standing: Call, line: Line) {
  if stop.arrives is some(arrives) and standing.times is some(times) and arrives <= times.arrives {
    fail line.mistake(
      "{name} has to arrive after {standing.name}, which gets here at {for_editor(times.arrives)}"
    )
  }
}
