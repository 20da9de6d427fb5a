// Decides which coaches to send a passenger to.
import ./call { Call }
import ./coach { Offer }
import ./routes { Routes, carries }

// The positions of the coaches to board. There are none if the passenger can't make the trip.
pub data Choice { offer: Offer, positions: List<Size> }

// Stations that get the same advice share it.
pub data Advice { stations: List<Text>, choices: List<Choice> } where not stations.is_empty()

// The coach has what the passenger wants, can be boarded here, and lets them off at their station.
spec fn suits(calls: [Call], from: Int, at: Int, offer: Offer, station: Str) -> Bool {
  call = calls.get(from) else return false
  coach = call.train.coaches.get(at) else return false
  coach.offers.has(offer) and call.opens(at) and carries(calls, coach, from, station)
}

// Each choice has the coaches that suit a passenger for this station, and no others.
spec fn are_right(choices: [Choice], calls: [Call], from: Int, station: Str) -> Bool {
  every choice in choices {
    every at: Size {
      choice.positions.has(at) == suits(calls, from, at, choice.offer, station)
    }
  }
}

spec fn covers(all: [Advice], station: Str, offer: Offer) -> Bool {
  any advice in all {
    advice.stations.has(station) and any choice in advice.choices { choice.offer == offer }
  }
}

// The advice for the call with the index `from`, in the order that the journeys list the stations.
pub fn advise(routes: Routes, from: Size) -> List<Advice> {
  require from < routes.calls.size
  claim every advice in result {
    every station in advice.stations { are_right(advice.choices, routes.calls, from, station) }
  }

  // Nobody who could travel is left without advice.
  claim every station: Text {
    every offer: Offer {
      every at: Size {
        if station != routes.calls[from].station()
            and suits(routes.calls, from, at, offer, station) {
          covers(result, station, offer)
        }
      }
    }
  }

  served = routes.calls[from].train.coaches.map(coach => routes.stations_served(coach, from))
  offers = offers_on_board(routes, from)
  stations = stations_ahead(routes, from)
  var all = List<Advice>()
  for done, station in stations {
    invariant every advice in all {
      every each in advice.stations { are_right(advice.choices, routes.calls, from, each) }
    }

    invariant every each in stations[..done] {
      every offer in offers { covers(all, each, offer) }
    }

    add(edit all, station, offers.map(offer => choose(routes, from, served, offer, station)))
  }

  all
}

fn add(edit all: List<Advice>, station: Str, choices: [Choice]) {
  claim every advice in all {
    every each in advice.stations {
      (each == station and advice.choices == choices) or any before in old all {
        before.stations.has(each) and before.choices == advice.choices
      }
    }
  }

  claim every choice in choices { covers(all, station, choice.offer) }
  claim every each: Text {
    every offer: Offer {
      if covers(old all, each, offer) { covers(all, each, offer) }
    }
  }

  if all.find_where(advice => advice.choices == choices) is some(same) {
    all[same].stations.push(station)
  } else {
    all.push(Advice { stations: [station], choices })
  }
}

// `served` has the stations that each coach serves from here.
fn choose(routes: Routes, from: Size, served: [Set<Text>], offer: Offer, station: Str) -> Choice {
  require from < routes.calls.size, served.size == routes.calls[from].train.coaches.size
  proved require every at, coach in routes.calls[from].train.coaches {
    served[at].has(station) == carries(routes.calls, coach, from, station)
  }

  claim result.offer == offer
  claim every at: Size {
    result.positions.has(at) == suits(routes.calls, from, at, offer, station)
  }

  call = routes.calls[from]
  var positions = List<Size>()
  for at, coach in call.train.coaches {
    invariant every each: Size {
      positions.has(each) == (each < at and suits(routes.calls, from, each, offer, station))
    }

    if coach.offers.has(offer) and served[at].has(station) and call.has_usable_door(at) {
      positions.push(at)
    }
  }

  Choice { offer, positions }
}

fn offers_on_board(routes: Routes, from: Size) -> List<Offer> {
  require from < routes.calls.size
  claim every station: Text {
    every coach in routes.calls[from].train.coaches {
      if carries(routes.calls, coach, from, station) {
        every offer in coach.offers { result.has(offer) }
      }
    }
  }

  coaches = routes.calls[from].train.coaches
  Offer.all.filter(
    offer => coaches.any(coach => coach.offers.has(offer) and routes.leaves_open(coach, from))
  )
}

// This includes stations where no door opens, so that passengers can be told so.
fn stations_ahead(routes: Routes, from: Size) -> List<Text> {
  require from < routes.calls.size
  claim every station: Text {
    every coach in routes.calls[from].train.coaches {
      if station != routes.calls[from].station() and carries(routes.calls, coach, from, station) {
        result.has(station)
      }
    }
  }

  stations = Set.of(routes.calls_ahead(from).map(later => Text(routes.calls[later].station())))
  stations.keys().filter(station => station != routes.calls[from].station())
}
