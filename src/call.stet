// A train at a platform, and where its doors come to rest.
import ./clock { Time }
import ./coach { Door }
import ./platform { Platform, Sector }
import ./train { Train }

// A joined train arrives when its later part did, and a portion when the train that it was split
// from did. A train that ends is taken away in the minute that it arrives.
pub data Times { arrives: Time, leaves: Time } where arrives <= leaves

// The train is as it stands after any reversal, split or join here, when passengers board it.
pub data Call {
  name: Text,
  train: Train,
  platform: Frozen<Platform>,
  renaming_group: Int,  // Calls that share this are one stop for `-t`, whatever splits and joins.
  departs: Bool = false,
  times: Times? = none,
}

pub fn Call.station(self) -> Str { @platform.name.station }

// The time on its notice: when the train departs, or when it arrives if it ends here.
pub fn Call.time(self) -> Time? {
  @times.map(times => if @departs { times.leaves } else { times.arrives })
}

// The train has left one call before it arrives at the other, or neither has times.
pub spec fn is_before(earlier: Call, later: Call) -> Bool {
  first = earlier.times else return later.times is none
  later.times is some(second) and first.leaves < second.arrives
}

// Here and below, `at` is a coach's position in the train, counted from the left.
spec fn Call.is_in(self, at: Int, door: Door, sector: Sector) -> Bool {
  0 <= at < @train.coaches.size and sector.start <= @train.column_of(at) + door.offset < sector.end
}

// The coach has a door that opens on to this part of the platform.
spec fn Call.opens_in(self, at: Int, sector: Sector) -> Bool {
  0 <= at < @train.coaches.size
    and any door in @train.coaches[at].doors { door.side != :lower and @is_in(at, door, sector) }
}

pub spec fn Call.opens(self, at: Int) -> Bool {
  any sector in @platform.sectors { @opens_in(at, sector) }
}

// The sector of each door by which the coach can be entered or left.
fn Call.door_sectors(self, at: Size) -> List<Char> {
  require at < @train.coaches.size
  claim result.is_empty() == not @opens(at)
  claim every letter in result {
    any sector in @platform.sectors { sector.letter == letter and @opens_in(at, sector) }
  }

  claim every sector in @platform.sectors {
    if @opens_in(at, sector) { result.has(sector.letter) }
  }

  left = @train.left_of(at)
  @train.coaches[at].doors
    .filter(door => door.side.faces_platform)
    .filter_map(door => @platform.sector_at(left + door.offset))
}

pub fn Call.has_usable_door(self, at: Size) -> Bool {
  require at < @train.coaches.size
  claim result == @opens(at)

  not @door_sectors(at).is_empty()
}

// Where to wait for the coaches at these positions, in alphabetical order.
pub fn Call.sectors_for(self, positions: [Size]) -> List<Char> {
  claim every at in positions {
    if @opens(at) { not result.is_empty() }
  }

  claim every letter in result {
    any at in positions {
      any sector in @platform.sectors { sector.letter == letter and @opens_in(at, sector) }
    }
  }

  // No sector of any of the coaches is left out, and none is named twice.
  claim every at in positions {
    every sector in @platform.sectors {
      if @opens_in(at, sector) { result.has(sector.letter) }
    }
  }

  claim every index in 1..result.size { result[index - 1] < result[index] }

  var letters = Set<Char>()
  for done, at in positions {
    invariant every earlier in positions[..done] {
      every sector in @platform.sectors {
        if @opens_in(earlier, sector) { letters.has(sector.letter) }
      }
    }

    letters.extend(@door_sectors(at))
  }

  letters.keys().sorted()
}

// The door is in none of the platform's sectors.
pub spec fn Call.is_beyond(self, at: Int, door: Door) -> Bool {
  every sector in @platform.sectors { not @is_in(at, door, sector) }
}

// Door 1 of a coach is the one nearest to the front of the train.
pub spec fn Call.is_door_beyond(self, at: Int, number: Int) -> Bool {
  coach = @train.coaches.get(at) else return false
  from_left = if @train.heading == :left { number - 1 } else { coach.doors.size - number }
  coach.doors.get(from_left) is some(door) and @is_beyond(at, door)
}

// The number of the coach's door that has this index from the left.
pub fn Call.door_number(self, at: Size, index: Size) -> Int {
  require at < @train.coaches.size

  if @train.heading == :left { index + 1 } else { @train.coaches[at].doors.size - index }
}

// The numbers of the coach's doors that miss the platform.
pub fn Call.doors_beyond(self, at: Size) -> List<Int> {
  require at < @train.coaches.size
  claim every number: Int { result.has(number) == @is_door_beyond(at, number) }

  doors = @train.coaches[at].doors
  left = @train.left_of(at)
  front_first = if @train.heading == :left { doors } else { doors.reversed() }
  var numbers = List<Int>()
  for index, door in front_first {
    invariant every number: Int {
      numbers.has(number) == (number <= index and @is_door_beyond(at, number))
    }

    if @platform.sector_at(left + door.offset) is none { numbers.push(index + 1) }
  }

  numbers
}
