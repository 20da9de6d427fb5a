// Records which vehicles lose which name at a stop, so that `-t` can still find them by it.
part of railway

pub type Cause = join | split

// Vehicles that lost this name at a stop: a whole train in a join, or a portion in a split.
pub data Renaming {
  name: Text,
  cause: Cause,
  station: Text,
  renaming_group: Int,
  vehicles: List<CoachId>,
}

// In a join, each of the two trains loses its name, unless they go on under that one.
fn renamings_in_join(arrival: Arrival) -> List<Renaming> {
  met = arrival.met else return []
  var lost = List<Renaming>()
  if arrival.name != arrival.new_name {
    lost.push(renaming(arrival.name, :join, arrival.train, met.call))
  }

  if met.call.name != arrival.new_name {
    lost.push(renaming(met.call.name, :join, met.call.train, met.call))
  }

  lost
}

// In a split, the portion loses the name of the train that it leaves.
fn renaming_in_split(name: Str, portion: Call) -> Renaming {
  renaming(name, :split, portion.train, portion)
}

fn renaming(name: Str, cause: Cause, train: Train, at: Call) -> Renaming {
  vehicles = train.coaches.map(coach => coach.id)
  Renaming { name, cause, station: at.station(), renaming_group: at.renaming_group, vehicles }
}
