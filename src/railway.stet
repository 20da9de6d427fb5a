// Carries the trains along their journeys, in the order that the editor wrote them. This file only
// moves them. The parts in railway/ enforce the rules on times, list the traffic for the track
// check, and record the renamings for `-t`.
part railway/times, railway/traffic, railway/renamings, proofs/railway

import ./call { Call, Times, is_before }
import ./clock { for_editor }
import ./coach { CoachId }
import ./drawing { have_own_ids }
import ./platform { Platform, PlatformName }
import ./source { Line }
import ./steps { Join, Leave, Split, Step, Stop }
import ./track { Movement, Stay, berth_of }
import ./trail { Move, as_written, moves_of, name_after, trail_of }
import ./train { CouplingError, Heading, Train, are_distinct, share_no_coach }

// Each `stop` line is an arrival, and they're numbered as they're run. A call has two of the
// numbers:
//
// - `arrival_number` is that of its latest arrival. It puts the calls in order, and tells the track
//   check which stays an arrival begins.
// - `call.renaming_group` is that of the arrival that began the stop. `-t` uses it to find the
//   calls that a renaming applies to.
//
// The portions of a split keep both. They differ only after a join, which is a new arrival at a
// stop that has already begun.
data NumberedCall { arrival_number: Int, call: Call }

pub type Railway {
  platforms: Map<PlatformName, Frozen<Platform>>,
  in_depot: Map<Text, Train>,  // drawn, and yet to make a stop
  standing: Map<Text, NumberedCall> = Map(),
  departed: List<NumberedCall> = [],
  arrivals: Int = 0,
  pub readonly drawn: ProofOnly<Map<Text, Train>>,
  pub readonly moves: ProofOnly<List<Move>> = proof_only([]),  // every line that has been run

  // railway/times.stet
  first_stop: FirstStop? = none,

  // railway/traffic.stet
  movements: List<Movement> = [],       // each arrival and departure
  stays_before_joins: List<Stay> = [],  // These trains have no call of their own.

  // railway/renamings.stet
  pub readonly renamings: List<Renaming> = [],
}
  claim every name, platform in @platforms { platform.name == name }
  claim every name, here in @standing { here.call.name == name and not @in_depot.has(name) }
  claim every _, here in @standing { not here.call.departs }
  claim every gone in @departed { gone.call.departs }

  // No coach appears from nowhere.
  claim every id: CoachId {
    is_drawn(@drawn, id)
      or (not @has_coach(id) and every gone in @departed { not gone.call.train.has(id) })
  }

  // No coach is in two trains at once, or twice in one.
  claim every id: CoachId {
    every a: Text {
      every b: Text {
        if @is_in(id, a) and @is_in(id, b) { a == b }
      }
    }
  }

  claim every _, train in @in_depot { are_distinct(train.coaches) }
  claim every _, here in @standing { are_distinct(here.call.train.coaches) }
  claim every gone in @departed { are_distinct(gone.call.train.coaches) }

  // Each coach is in the train that the lines so far have put it in, and has made just their stops.
  claim every id: CoachId {
    every name: Text {
      if @is_in(id, name) {
        trail_of(id, @moves).train == name
          and trail_of(id, @moves).platforms == platforms_of(@departed, id) + @platform_of(name)
      }
    }
  }

  // A coach in the depot has made no call yet.
  claim every _, train in @in_depot {
    every gone in @departed { share_no_coach(train, gone.call.train) }
  }

  // Every call has times, or none has.
  claim every gone in @departed { @has_times() == (gone.call.times is not none) }
  claim every _, here in @standing { @has_times() == (here.call.times is not none) }

  // The calls of any one coach have rising numbers and times.
  claim every gone in @departed { gone.arrival_number <= @arrivals }
  claim every _, here in @standing {
    here.arrival_number <= @arrivals and every gone in @departed { may_follow(here, gone) }
  }

  claim every later in 0..@departed.size {
    every earlier in 0..later { may_follow(@departed[later], @departed[earlier]) }
  }

spec fn may_follow(later: NumberedCall, earlier: NumberedCall) -> Bool {
  (earlier.arrival_number < later.arrival_number and is_before(earlier.call, later.call))
    or share_no_coach(earlier.call.train, later.call.train)
}

spec fn calls_with(calls: [NumberedCall], id: CoachId) -> [NumberedCall] {
  calls.filter(each => each.call.train.has(id))
}

spec fn platforms_of(calls: [NumberedCall], id: CoachId) -> [PlatformName] {
  calls_with(calls, id).map(each => each.call.platform.name)
}

// This is empty for a train in the depot.
spec fn Railway.platform_of(self, name: Text) -> [PlatformName] {
  here = @standing.get(name) else return []
  [here.call.platform.name]
}

pub spec fn is_drawn(trains: Map<Text, Train>, id: CoachId) -> Bool {
  any _, train in trains { train.has(id) }
}

// The coach is now in the train with this name.
pub spec fn Railway.is_in(self, id: CoachId, name: Text) -> Bool {
  (@in_depot.get(name) is some(train) and train.has(id))
    or (@standing.get(name) is some(here) and here.call.train.has(id))
}

pub spec fn Railway.has_coach(self, id: CoachId) -> Bool {
  any name: Text { @is_in(id, name) }
}

pub fn Railway.new(
  take platforms: Map<PlatformName, Frozen<Platform>>,
  take trains: Map<Text, Train>,
) -> Railway {
  proved require every name, platform in platforms { platform.name == name }
  proved require every name, train in trains { have_own_ids(train.coaches, name) }
  claim every id: CoachId {
    every name: Text {
      result.is_in(id, name) == ((old trains).get(name) is some(train) and train.has(id))
    }
  }

  claim result.moves == []

  Railway { platforms, drawn: proof_only(trains), in_depot: trains }
}

pub fn Railway.is_in_depot(self, name: Str) -> Bool { @in_depot.has(name) }

fn Railway.has_train(self, name: Str) -> Bool { @in_depot.has(name) or @standing.has(name) }

pub spec fn stops_of(calls: [Call], id: CoachId) -> [PlatformName] {
  calls.filter(call => call.train.has(id)).map(call => call.platform.name)
}

// The coach departs from each of its calls but the last.
pub spec fn ends_at_last_call(calls: [Call], id: CoachId) -> Bool {
  own = calls.filter(call => call.train.has(id))
  every at, call in own { call.departs == (at < own.size - 1) }
}

// The coach arrives at each of its calls after it has left all the earlier ones.
pub spec fn runs_forward(calls: [Call], id: CoachId) -> Bool {
  own = calls.filter(call => call.train.has(id))
  every later in 0..own.size {
    every earlier in 0..later { is_before(own[earlier], own[later]) }
  }
}

// Every call so far, in the order of the stops. A train that's still standing ends where it is.
pub fn Railway.into_calls(take self) -> List<Call> {
  // A coach's calls are the stops that it made, in that order, with none missing or repeated.
  claim every id: CoachId {
    if (old self).has_coach(id) { stops_of(result, id) == trail_of(id, old @moves).platforms }
  }

  claim every id: CoachId {
    if (old self).has_coach(id) { ends_at_last_call(result, id) and runs_forward(result, id) }
  }

  claim every id: CoachId {
    is_drawn(old @drawn, id) or every call in result { not call.train.has(id) }
  }

  claim every call in result { are_distinct(call.train.coaches) }

  var all = @departed + @standing.values(), calls = List<Call>()
  all.sort_by_int(numbered => numbered.arrival_number)
  spec sorted = all
  for numbered in take all { calls.push(numbered.call) }
  prove identical(calls, sorted.map(numbered => numbered.call))
  prove every id: CoachId {
    every name: Text {
      if (old self).is_in(id, name) {
        stops_of(calls, id) == trail_of(id, old @moves).platforms
          and ends_at_last_call(calls, id)
          and runs_forward(calls, id)
      }
    }
  } by {
    sorted_calls_follow_the_trail(old self, sorted, id, name)
  }

  calls
}

// Moves the named train on from wherever it is.
pub fn Railway.run(edit self, first_name: Str, head: Line, steps: [Step]) {
  claim if succeeds {
    as_written(@moves) == as_written(old @moves) + moves_of(first_name, steps)
  }

  claim identical(@drawn, old @drawn)

  // No coach is lost.
  claim if succeeds {
    every id: CoachId { @has_coach(id) == (old self).has_coach(id) }
  }

  if not @has_train(first_name) {
    fail head.mistake("there's no train {first_name} at this point")
  }

  var name: Text = first_name
  for done, step in steps {
    invariant name == name_after(first_name, steps[..done])
    invariant as_written(@moves) == as_written(old @moves) + moves_of(first_name, steps[..done])
    invariant every id: CoachId { @has_coach(id) == (old self).has_coach(id) }

    match step.action {
      :stop(stop) => name = @stop(name, stop, step.line)
      :reversal => @reverse(name, step.line)
      :split(split) => @split(name, split, step.line)
    }
  }
}

// Returns the train's name from here on, which a join may change.
fn Railway.stop(edit self, name: Str, stop: Stop, line: Line) -> Text {
  claim if succeeds {
    every id: CoachId { @has_coach(id) == (old self).has_coach(id) }
  }

  @settle_departure(name, stop, line)
  @list_departure(name, stop, line)

  arrival = @run_to(name, stop, line)
  @list_arrival(arrival, line)
  @renamings.append(renamings_in_join(arrival))
  arrival.new_name
}

// How a train has come to a stop, where it's now standing under its new name.
data Arrival {
  name: Text,
  train: Train,  // as it set out
  heading: Heading,
  is_first: Bool,      // It has come from the depot.
  met: NumberedCall?,  // the train that it has joined, as that stood before
  new_name: Text,
}

// Brings the train to rest at the stop's mark, or against the train that it joins.
fn Railway.run_to(edit self, name: Str, stop: Stop, line: Line) -> Arrival {
  proved require @leaves_in_time(name, stop)
  claim if succeeds {
    every id: CoachId { @has_coach(id) == (old self).has_coach(id) }
  }

  platform = @platforms.get(stop.platform)
    else fail line.mistake("there's no ruler for platform {stop.platform}")
  heading = stop.heading else only_heading(platform, line)
  is_first = @is_in_depot(name)
  moving = @depart(name)
  prove @has_left_in_time(moving, stop)

  arrival_number = @arrivals + 1
  var met: NumberedCall? = none
  var call = if stop.join is some(join) {
    standing = @take_standing(join, stop.platform)
    check_arrives_later(name, stop, standing.call, line)
    joined = @couple(standing.call, moving, heading, join)
    met = standing
    joined
  } else {
    train = moving.stopped_at(mark_for(platform, heading, line), heading)
    Call { name, train, platform, renaming_group: arrival_number }
  }

  call.times = times_on_arrival(stop)

  // Any vehicles that it has joined have left their earlier calls in time too.
  prove @has_left_in_time(call.train, stop)

  new_name = copy call.name
  @moves = proof_only(@moves + [Move { train: name, action: :stop(stop) }])
  @arrivals = arrival_number
  @standing[new_name] = NumberedCall { arrival_number, call }
  Arrival { name, train: moving, heading, is_first, met, new_name }
}

fn mark_for(platform: Platform, heading: Heading, line: Line) -> Int {
  platform.marks.first_where(mark => mark.heading == heading)?.column
    else fail line.mistake("{platform.name} has no stopping mark '{Char(heading.arrow)}'")
}

fn only_heading(platform: Platform, line: Line) -> Heading {
  [mark] = platform.marks else fail line.mistake(
    "{platform.name} has two stopping marks, so end this line with '<' or '>'"
  )
  mark.heading
}

fn Railway.depart(edit self, name: Str) -> Train {
  claim are_distinct(result.coaches) and not @in_depot.has(name) and not @standing.has(name)
  claim every id: CoachId {
    result.has(id) == (old self).is_in(id, name) and every other: Text {
      @is_in(id, other) == (other != name and (old self).is_in(id, other))
    }
  }

  if @in_depot.swap_remove(name) is some(train) { return train }

  var leaving = @standing.swap_remove(name) else panic("run only moves a train that exists")
  leaving.call.departs = true
  @departed.push(leaving)
  leaving.call.train
}

// Takes out the train that another one joins at this platform.
fn Railway.take_standing(edit self, join: Join, at: PlatformName) -> NumberedCall {
  here = @standing.swap_remove(join.standing) else fail join.line.mistake(
    "no other train {join.standing} has stopped at {at} above this line"
  )
  if here.call.platform.name != at {
    fail join.line.mistake(
      "by now {join.standing} is at {here.call.platform.name}, and not at {at}"
    )
  }

  here
}

fn Railway.couple(self, standing: Call, moving: Train, heading: Heading, join: Join) -> Call {
  @check_name_is_free(join.name, join.line)
  train = standing.train.joined_by(moving, heading) catch e { fail join.line.mistake(explain(e)) }
  Call { ..standing, name: join.name, train }
}

fn Railway.reverse(edit self, name: Str, line: Line) {
  claim every id: CoachId {
    every train: Text { @is_in(id, train) == (old self).is_in(id, train) }
  }

  edit here = @standing.get(name) else fail line.mistake("{name} has to stop before it can reverse")
  here.call.train = here.call.train.reversed()
  @moves = proof_only(@moves + [Move { train: name, action: :reversal }])
}

fn Railway.split(edit self, name: Str, split: Split, line: Line) {
  claim if succeeds {
    every id: CoachId { @has_coach(id) == (old self).has_coach(id) }
  }

  @check_name_is_free(split.name, line)
  edit here = @standing.get(name) else fail line.mistake("{name} has to stop before it can split")
  halves = here.call.train.split(split.numbers, split.end) catch e { fail line.mistake(explain(e)) }
  spec made = halves
  here.call.train = halves.rest
  portion = NumberedCall {
    ..here,
    call: Call { ..here.call, name: split.name, train: halves.portion },
  }

  @renamings.push(renaming_in_split(name, portion.call))
  @standing[split.name] = portion
  @moves = proof_only(@moves + [Move { train: name, action: :split(split), halves: made }])
}

fn Railway.check_name_is_free(self, name: Str, line: Line) {
  if @has_train(name) { fail line.mistake("there's already a train {name}") }
}

fn explain(error: CouplingError) -> Text {
  match error {
    :no_such_coach(number) => "the train has no coach {number} here"
    :not_at_an_end(shared_name) => {
      hint = shared_name.map(name => ", and each {name} in this line stands for one vehicle")
      "the coaches to split off have to be together at one end of the train{hint else ""}"
    }
    :at_both_ends => "these vehicles are at both ends of the train, so put '<' or '>' before 'as'"
    :at_the_other_end(end) => "these vehicles are at the {end.name} end of the train here"
    :nothing_left => "a split has to leave some of the train behind"
    :same_number(number) => "both trains have a coach {number}"
  }
}
