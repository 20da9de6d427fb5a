// What the lines of the journeys mean for one coach. This is the specification that railway.stet is
// proved against, and none of it runs.
import ./coach { CoachId }
import ./platform { PlatformName }
import ./steps { Action, Step }
import ./train { Halves }

// A line of a journey, and the train that it moves. A split that has been run has its `halves`,
// since the line alone doesn't say which of two Locos goes.
pub spec data Move { train: Text, action: Action, halves: Halves? = none }

pub spec fn as_written(moves: [Move]) -> [Move] {
  moves.map(move => Move { train: move.train, action: move.action })
}

// The train that a coach is in, and the platforms that it has stopped at, in order.
pub spec data Trail { train: Text, platforms: List<PlatformName> }

// A journey's train takes the name that a join gives it.
pub spec fn name_after(first_name: Text, steps: [Step]) -> Text {
  last = steps.last() else return first_name
  if last.action is :stop(stop) and stop.join is some(join) { return join.name }
  name_after(first_name, steps[..steps.size - 1])
}

pub spec fn moves_of(first_name: Text, steps: [Step]) -> [Move] {
  last = steps.last() else return []
  earlier = steps[..steps.size - 1]
  moves_of(first_name, earlier)
    + [Move { train: name_after(first_name, earlier), action: last.action }]
}

pub spec fn trail_of(id: CoachId, moves: [Move]) -> Trail {
  last = moves.last() else return Trail { train: id.drawn_in, platforms: [] }
  trail_of(id, moves[..moves.size - 1]).after(last, id)
}

spec fn Move.takes_namesake_of(self, id: CoachId) -> Bool {
  @halves is some(halves) and halves.takes_namesake_of(id)
}

spec fn Trail.after(self, move: Move, id: CoachId) -> Trail {
  is_moved = @train == move.train
  match move.action {
    :reversal => self
    :split(split) => if is_moved
        and split.numbers.has(id.number)
        and not move.takes_namesake_of(id) {
      Trail { ..self, train: split.name }
    } else {
      self
    }

    // A coach that's standing when another train joins it makes no new stop.
    :stop(stop) => Trail {
      train: if stop.join is some(join) and (is_moved or @train == join.standing) {
        join.name
      } else {
        @train
      },
      platforms: if is_moved { @platforms + [stop.platform] } else { @platforms },
    }
  }
}
