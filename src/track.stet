// Each platform has one track, which runs on beyond both ends. This keeps the trains on it out of
// each other's way.
import ./call { Call }
import ./clock { Time, for_editor }
import ./platform { PlatformName }
import ./source { Line, Mistake }
import ./train { Heading }

// Where a train's vehicles are, from the "[" in column `first` to the "]" in column `last`.
pub data Berth { train: Text, platform: PlatformName, first: Int, last: Int } where first <= last

pub fn berth_of(call: Call) -> Berth {
  first = call.train.left
  Berth {
    train: call.name,
    platform: call.platform.name,
    first,
    last: first + call.train.length() - 1,
  }
}

// The part of the berth that's taken by a train of this length, which came in last with this
// heading.
pub fn Berth.rear(self, name: Str, length: Int, heading: Heading) -> Berth {
  match heading {
    :left => Berth { ..self, train: name, first: @last - length + 1 }
    :right => Berth { ..self, train: name, last: @first + length - 1 }
  }
}

// A train stands still through these minutes. It has the number of the arrival that began
// the stay, so the portions of a split share one, and a join begins a new stay.
pub data Stay { berth: Berth, from: Time, through: Time, arrival_number: Int }

pub type Way = put_in_place | arriving(Heading) | leaving(Heading)

// A train comes to its berth, or leaves it.
pub data Movement { berth: Berth, way: Way, time: Time, arrival_number: Int, line: Line }

spec fn Berth.has(self, column: Int) -> Bool { @first <= column <= @last }

// The column is beyond this end of the berth.
spec fn Berth.is_past(self, end: Heading, column: Int) -> Bool {
  if end == :left { column < @first } else { column > @last }
}

spec fn Movement.needs(self, column: Int) -> Bool {
  match @way {
    :put_in_place => @berth.has(column)
    :arriving(heading) => not @berth.is_past(heading, column)
    :leaving(heading) => @berth.is_past(heading, column)
  }
}

// These may be the very vehicles that arrive, or the train that they join.
spec fn Movement.brings(self, stay: Stay) -> Bool {
  @way is not :leaving(_) and stay.arrival_number == @arrival_number
}

spec fn blocks(stay: Stay, movement: Movement) -> Bool {
  not movement.brings(stay)
    and any column: Int { stay.berth.has(column) and movement.needs(column) }
}

spec fn is_clash(stay: Stay, movement: Movement) -> Bool {
  stay.berth.platform == movement.berth.platform
    and stay.from <= movement.time <= stay.through
    and blocks(stay, movement)
}

// The indexes of the movements at each platform, in each minute.
fn by_minute(movements: [Movement]) -> Map<(PlatformName, Int), List<Size>> {
  claim is_index(result, movements, movements.size)

  var index = Map<(PlatformName, Int), List<Size>>()
  for at, movement in movements {
    invariant is_index(index, movements, at)

    index.get_or_insert((movement.berth.platform, movement.time), []).push(at)
  }

  index
}

spec fn is_index(
  index: Map<(PlatformName, Int), List<Size>>,
  movements: [Movement],
  count: Int,
) -> Bool {
  every key: (PlatformName, Int) {
    every at: Size {
      (index.get(key) is some(list) and list.has(at))
        == (at < count
          and movements.get(at) is some(movement)
          and movement.berth.platform == key.0
          and movement.time == key.1)
    }
  }
}

// Journeys aren't written in order of time, so the check has to wait until all of them have run.
pub fn check(stays: [Stay], movements: [Movement]) {
  claim fails == any stay in stays {
    any movement in movements { is_clash(stay, movement) }
  }

  index = by_minute(movements)
  for stay in stays {
    for minute in stay.from..stay.through + 1 {
      invariant every movement in movements {
        movement.time >= minute or not is_clash(stay, movement)
      }

      moving = index.get((stay.berth.platform, minute)) else continue
      if moving.first_where(at => is_in_the_way(stay, movements[at])) is some(at) {
        fail clash(stay, movements[at])
      }
    }
  }
}

// The two are on one track in the same minute.
fn is_in_the_way(stay: Stay, movement: Movement) -> Bool {
  claim result == blocks(stay, movement)

  // An arrival can't be blocked by what it brings. But a portion that leaves can be by another.
  if movement.way is not :leaving(_) and stay.arrival_number == movement.arrival_number {
    return false
  }

  own = movement.berth
  other = stay.berth
  prove other.has(other.first) and other.has(other.last) and own.has(own.first)
  match movement.way {
    :put_in_place => other.first <= own.last and own.first <= other.last
    :arriving(:left) => own.first <= other.last
    :arriving(:right) => other.first <= own.last
    :leaving(:left) => other.first < own.first
    :leaving(:right) => own.last < other.last
  }
}

// The harm that the rule is there to prevent, whichever way the train came: it never comes to rest
// on another's vehicle, and one that runs in or out never has another between it and the open line.
pub proof fn no_train_runs_into_another(stay: Stay, movement: Movement) {
  require not is_in_the_way(stay, movement), stay.arrival_number != movement.arrival_number

  spec is_to_the_left = stay.berth.last < movement.berth.first
  spec is_to_the_right = stay.berth.first > movement.berth.last
  claim match movement.way {
    :put_in_place => is_to_the_left or is_to_the_right
    :arriving(heading) => if heading == :left { is_to_the_left } else { is_to_the_right }
    :leaving(heading) => if heading == :left { not is_to_the_left } else { not is_to_the_right }
  }
}

fn clash(stay: Stay, movement: Movement) -> Mistake {
  verb = match movement.way {
    :put_in_place => "start from"
    :arriving(_) => "arrive at"
    :leaving(_) => "leave"
  }

  movement.line.mistake(
    "{movement.berth.train} can't {verb} {stay.berth.platform} at {for_editor(movement.time)}, "
      + "because {stay.berth.train} is in the way"
  )
}
