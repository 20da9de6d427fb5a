// Each platform has one track, which runs on beyond both ends. This keeps the trains on it out of
// each other's way.
import ./call { Call }
import ./clock { Time, for_editor }
import ./platform { PlatformName }
import ./source { Line, Mistake }
import ./train { Heading }

// Where a train's vehicles are, from the "[" in column `first` to the "]" in column `last`.
pub data Berth { train: Text, platform: PlatformName, first: Int, last: Int }

pub fn berth_of(call: Call) -> Berth {
  first = call.train.left
  Berth {
    train: call.name,
    platform: call.platform.name,
    first,
    last: first + call.train.length() - 1,
  }
}

// The part of the berth that's taken by a train of this length, which came in last with this
// heading.
pub fn Berth.rear(self, name: Str, length: Int, heading: Heading) -> Berth {
  match heading {
    :left => Berth { ..self, train: name, first: @last - length + 1 }
    :right => Berth { ..self, train: name, last: @first + length - 1 }
  }
}

// A train stands still through these minutes. `stop_number` is the arrival that made it, or the
// train that it was split from.
pub data Stay { berth: Berth, from: Time, through: Time, stop_number: Int }

pub type Way = put_in_place | arriving(Heading) | leaving(Heading)

// A train comes to its berth, or leaves it.
pub data Movement { berth: Berth, way: Way, time: Time, stop_number: Int, line: Line }

// Journeys aren't written in order of time, so the check has to wait until all of them have run.
pub fn check(stays: [Stay], movements: [Movement]) {
  var by_minute = Map<(PlatformName, Int), List<Size>>()
  for index, movement in movements {
    by_minute.get_or_insert((movement.berth.platform, movement.time), []).push(index)
  }

  for stay in stays {
    for minute in stay.from..stay.through + 1 {
      for index in by_minute.get((stay.berth.platform, minute)) else continue {
        if is_in_the_way(stay, movements[index]) { fail clash(stay, movements[index]) }
      }
    }
  }
}

// The two are on one track in the same minute.
fn is_in_the_way(stay: Stay, movement: Movement) -> Bool {
  // An arrival can't be blocked by what it brings. But a portion that leaves can be by another.
  if movement.way is not :leaving(_) and stay.stop_number == movement.stop_number { return false }

  own = movement.berth
  other = stay.berth
  match movement.way {
    :put_in_place => other.first <= own.last and own.first <= other.last
    :arriving(:left) => own.first <= other.last
    :arriving(:right) => other.first <= own.last
    :leaving(:left) => other.first < own.first
    :leaving(:right) => own.last < other.last
  }
}

fn clash(stay: Stay, movement: Movement) -> Mistake {
  verb = match movement.way {
    :put_in_place => "start from"
    :arriving(_) => "arrive at"
    :leaving(_) => "leave"
  }

  movement.line.mistake(
    "{movement.berth.train} can't {verb} {stay.berth.platform} at {for_editor(movement.time)}, "
      + "because {stay.berth.train} is in the way"
  )
}
