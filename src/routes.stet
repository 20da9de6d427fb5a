// Follows each coach through the calls, whichever trains it's part of on the way.
import ./call { Call }
import ./coach { Coach, CoachId }
import ./train { are_distinct }

// The coach at position `at` in the call with this index.
data Visit { call: Size, at: Size }

spec fn is_at(calls: [Call], call: Int, at: Int, id: CoachId) -> Bool {
  0 <= call < calls.size
    and 0 <= at < calls[call].train.coaches.size
    and calls[call].train.coaches[at].id == id
}

// A coach takes passengers until its last call at the station in its bracket.
pub spec fn arrives_open(calls: [Call], coach: Coach, call: Int) -> Bool {
  any last in call..calls.size {
    any at: Int {
      is_at(calls, last, at, coach.id) and coach.destination == calls[last].platform.name.station
    }
  }
}

// The coach makes no call at the station between these two.
spec fn stays_away(calls: [Call], id: CoachId, from: Int, until: Int, station: Str) -> Bool {
  every between in from + 1..until {
    every at: Int {
      if is_at(calls, between, at, id) { calls[between].platform.name.station != station }
    }
  }
}

// Someone who's in this coach as it leaves the call `from` can stay in it, and get off at its next
// call at the station.
pub spec fn carries(calls: [Call], coach: Coach, from: Int, station: Str) -> Bool {
  any later in from + 1..calls.size {
    any at: Int {
      is_at(calls, later, at, coach.id)
        and calls[later].platform.name.station == station
        and stays_away(calls, coach.id, from, later, station)
        and calls[later].opens(at)
        and arrives_open(calls, coach, later)
    }
  }
}

pub type Routes { pub readonly calls: List<Call>, visits: Map<CoachId, List<Visit>> }
  // The index has all of each coach's visits, and no others.
  claim every id: CoachId {
    every visit: Visit {
      is_listed(@visits, id, visit) == is_at(@calls, visit.call, visit.at, id)
    }
  }

  // A coach is never in one call twice, so just one of its visits is the next.
  claim every _, list in @visits { are_in_order(list) }

spec fn are_in_order(visits: [Visit]) -> Bool {
  every later in 0..visits.size {
    every earlier in 0..later { visits[earlier].call < visits[later].call }
  }
}

spec fn is_listed(visits: Map<CoachId, List<Visit>>, id: CoachId, visit: Visit) -> Bool {
  visits.get(id) is some(list) and list.has(visit)
}

// The calls of each coach have to be in the order that it makes them, which Timetable claims.
pub fn Routes.new(take calls: List<Call>) -> Routes {
  proved require every call in calls { are_distinct(call.train.coaches) }
  claim result.calls == old calls

  var visits = Map<CoachId, List<Visit>>()
  for index, call in calls {
    for at, coach in call.train.coaches {
      invariant every id: CoachId {
        every visit: Visit {
          is_listed(visits, id, visit)
            == ((visit.call, visit.at) < (index, at) and is_at(calls, visit.call, visit.at, id))
        }
      }

      invariant every _, list in visits { are_in_order(list) }

      visits.get_or_insert(coach.id, []).push(Visit { call: index, at })
    }
  }

  Routes { calls, visits }
}

spec fn is_onward(calls: [Call], coach: Coach, from: Int, visit: Visit) -> Bool {
  visit.call > from
    and is_at(calls, visit.call, visit.at, coach.id)
    and arrives_open(calls, coach, visit.call)
}

// The coach's visits after the call `from`, as far as its destination.
fn Routes.onward(self, coach: Coach, from: Size) -> List<Visit> {
  claim every visit: Visit { result.has(visit) == is_onward(@calls, coach, from, visit) }
  claim are_in_order(result)

  visits = @visits.get(coach.id) else return []
  last = visits
      .filter(visit => coach.destination == @calls[visit.call].platform.name.station)
      .max_by(visit => visit.call)
    else return []
  visits.filter(visit => from < visit.call <= last.call)
}

// The indexes of the later calls that any coach of this one makes while it's open, in order.
pub fn Routes.calls_ahead(self, from: Size) -> List<Size> {
  require from < @calls.size
  claim every coach in @calls[from].train.coaches {
    every visit: Visit {
      if is_onward(@calls, coach, from, visit) { result.has(visit.call) }
    }
  }

  coaches = @calls[from].train.coaches
  var ahead = Set<Size>()
  for done, coach in coaches {
    invariant every earlier in coaches[..done] {
      every visit: Visit {
        if is_onward(@calls, earlier, from, visit) { ahead.has(visit.call) }
      }
    }

    ahead.extend(@onward(coach, from).map(visit => visit.call))
  }

  ahead.keys().sorted()
}

// Whether the coach still takes passengers as it leaves the call `from`.
pub fn Routes.leaves_open(self, coach: Coach, from: Size) -> Bool {
  claim result == arrives_open(@calls, coach, from + 1)

  not @onward(coach, from).is_empty()
}

// The next two both apply the rule in `carries`, and each is proved to agree with it. There are two
// for speed. Advice asks about all the stations, which takes one pass and not one for each. A
// bracket asks about just one, so it needn't work out where the doors stop at all the others.

// The stations that the coach can take a passenger to, from the call `from`.
pub fn Routes.stations_served(self, coach: Coach, from: Size) -> Set<Text> {
  claim every station: Text { result.has(station) == carries(@calls, coach, from, station) }

  // Few stations are missed, so it's quicker to remember those than all that were passed.
  var served = Set<Text>(), missed = Set<Str>()
  onward = @onward(coach, from)
  for done, visit in onward {
    invariant every station in served { carries(@calls, coach, from, station) }
    invariant every station in missed {
      any earlier in onward[..done] { @calls[earlier.call].station() == station }
    }

    invariant every earlier in onward[..done] {
      served.has(@calls[earlier.call].station())
        or (missed.has(@calls[earlier.call].station())
          and not carries(@calls, coach, from, @calls[earlier.call].station()))
    }

    call = @calls[visit.call]
    if missed.has(call.station()) { continue }

    // The visits are in order, so any earlier call here has been seen, and it wasn't missed.
    prove every between in from + 1..visit.call {
      every at: Size {
        if is_at(@calls, between, at, coach.id) { onward[..done].has(Visit { call: between, at }) }
      }
    }

    prove served.has(call.station())
      or stays_away(@calls, coach.id, from, visit.call, call.station())
    if call.has_usable_door(visit.at) {
      served.add(call.station())
    } else {
      missed.add(call.station())
    }
  }

  served
}

// Whether the coach can take a passenger to this station, from the call `from`.
pub fn Routes.serves(self, coach: Coach, from: Size, station: Str) -> Bool {
  claim result == carries(@calls, coach, from, station)

  onward = @onward(coach, from)
  next = onward.first_where(visit => @calls[visit.call].station() == station) else return false
  @calls[next.call].has_usable_door(next.at)
}

// The coach makes a call, and a later one at the station in its bracket. So starting there doesn't
// count.
pub spec fn gets_there(calls: [Call], coach: Coach) -> Bool {
  any start: Visit {
    any end: Visit {
      start.call < end.call
        and is_at(calls, start.call, start.at, coach.id)
        and is_at(calls, end.call, end.at, coach.id)
        and coach.destination == calls[end.call].platform.name.station
    }
  }
}

pub fn Routes.reaches_destination(self, coach: Coach) -> Bool {
  claim result == gets_there(@calls, coach)

  start = @visits.get(coach.id)?.min_by(visit => visit.call) else return false
  @leaves_open(coach, start.call)
}
