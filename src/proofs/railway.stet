// Why sorting all the calls by their arrival numbers leaves each coach's calls in order.
part of railway

spec fn rises(calls: [NumberedCall]) -> Bool {
  every later in 0..calls.size {
    every earlier in 0..later {
      calls[earlier].arrival_number < calls[later].arrival_number
        and is_before(calls[earlier].call, calls[later].call)
    }
  }
}

proof fn departures_rise(departed: [NumberedCall], id: CoachId) {
  require every later in 0..departed.size {
    every earlier in 0..later { may_follow(departed[later], departed[earlier]) }
  }

  claim rises(calls_with(departed, id))

  if departed.size > 0 { departures_rise(departed[..departed.size - 1], id) }
}

proof fn only_call(calls: [NumberedCall], id: CoachId, at: Int) {
  require 0 <= at < calls.size,
    every index, each in calls { each.call.train.has(id) == (index == at) }
  claim identical(calls_with(calls, id), [calls[at]])
}

proof fn sorting_keeps_order(sorted: [NumberedCall], all: [NumberedCall], id: CoachId) {
  require is_permutation(sorted, all), sorted.sorted((a, b) => a.arrival_number < b.arrival_number)
  require rises(calls_with(all, id))
  claim identical(calls_with(sorted, id), calls_with(all, id))

  permutation_sorted(
    calls_with(sorted, id),
    calls_with(all, id),
    (a, b) => a.arrival_number < b.arrival_number,
  )
}

proof fn without_numbers(calls: [NumberedCall], id: CoachId) {
  claim identical(
    calls.map(each => each.call).filter(call => call.train.has(id)),
    calls_with(calls, id).map(each => each.call),
  )
}

proof fn sorted_calls_follow_the_trail(
  railway: Railway,
  sorted: [NumberedCall],
  id: CoachId,
  name: Text,
) {
  require railway.is_in(id, name)
  require is_permutation(sorted, railway.departed + railway.standing.values())
  require sorted.sorted((a, b) => a.arrival_number < b.arrival_number)
  claim stops_of(sorted.map(each => each.call), id) == trail_of(id, railway.moves).platforms
  claim ends_at_last_call(sorted.map(each => each.call), id)
  claim runs_forward(sorted.map(each => each.call), id)

  standing = railway.standing.values()
  if railway.standing.keys().find(name) is some(at) {
    only_call(standing, id, at)
  } else {
    filter_none(standing, each => each.call.train.has(id))
  }

  departures_rise(railway.departed, id)
  filter_join(railway.departed, standing, each => each.call.train.has(id))
  sorting_keeps_order(sorted, railway.departed + standing, id)
  without_numbers(sorted, id)
}
