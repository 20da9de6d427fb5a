// Lists where and when the trains stand, arrive and leave, for track.stet to check. Without times,
// the lists stay empty.
part of railway

// The train is about to leave for this stop, unless it's still in the depot.
fn Railway.list_departure(edit self, name: Str, stop: Stop, line: Line) {
  here = @standing.get(name) else return
  times = here.call.times else return
  @movements.push(Movement {
    berth: berth_of(here.call),
    way: :leaving(here.call.train.heading),
    time: times.leaves,
    arrival_number: here.arrival_number,
    line: stop.leave?.line else line,
  })
}

fn Railway.list_arrival(edit self, arrival: Arrival, line: Line) {
  here = @standing.get(arrival.new_name) else panic("the train has just arrived")
  times = here.call.times else return
  @movements.push(Movement {
    berth: berth_of(here.call).rear(arrival.name, arrival.train.length(), arrival.heading),
    way: if arrival.is_first { :put_in_place } else { :arriving(arrival.heading) },
    time: times.arrives,
    arrival_number: here.arrival_number,
    line,
  })

  // From now on, the vehicles that it met stand there as part of the joined train.
  if arrival.met?.stay() is some(stay) {
    @stays_before_joins.push(Stay { ..stay, through: times.arrives - 1 })
  }
}

fn NumberedCall.stay(self) -> Stay? {
  times = try @call.times
  Stay {
    berth: berth_of(@call),
    from: times.arrives,
    through: times.leaves,
    arrival_number: @arrival_number,
  }
}

// Fails if one train is in another's way. A train that's still standing ends where it is.
pub fn Railway.check_track(self) {
  stays = @stays_before_joins
    + @departed.filter_map(gone => gone.stay())
    + @standing.filter_map((_, here) => here.stay())
  track.check(stays, @movements)
}
