// A train standing on a track, and the ways in which it can move.
part proofs/train

import ./coach { Coach, CoachId, is_flip }

pub table Heading | arrow: u8 {
  left            | '<'
  right           | '>'
}

pub data Train {
  coaches: List<Coach>,  // from left to right, whichever way it's heading
  heading: Heading,
  left: Int = 0,  // the first column of the leftmost coach
}

// Where the coach at this position begins, in the words of a claim.
pub spec fn Train.column_of(self, at: Int) -> Int {
  require 0 <= at <= @coaches.size

  @left + @coaches[..at].sum(coach => Int(coach.length))
}

// The first column of the coach at this position.
pub fn Train.left_of(self, at: Size) -> Int {
  require at <= @coaches.size

  @left + @coaches[..at].sum(coach => Int(coach.length))
}

pub fn Train.length(self) -> Int { @coaches.sum(coach => Int(coach.length)) }

// The column just ahead of the first coach, where the train's arrow is drawn.
pub fn Train.nose(self) -> Int {
  match @heading {
    :left => @left - 1
    :right => @left + @length()
  }
}

pub spec fn Train.has(self, id: CoachId) -> Bool {
  any coach in @coaches { coach.id == id }
}

pub spec fn share_no_coach(a: Train, b: Train) -> Bool {
  every id: CoachId { not (a.has(id) and b.has(id)) }
}

// One of the two takes passengers, and the other has its number.
spec fn share_a_coach_number(a: Coach, b: Coach) -> Bool {
  a.id.number == b.id.number and (a.offers.size > 0 or b.offers.size > 0)
}

// No vehicle is there twice, and each passenger coach has its number to itself.
pub spec fn are_distinct(coaches: [Coach]) -> Bool {
  every a in 0..coaches.size {
    every b in 0..coaches.size {
      a == b
        or (coaches[a].id != coaches[b].id and not share_a_coach_number(coaches[a], coaches[b]))
    }
  }
}

pub spec fn is_flipped_row(a: [Coach], b: [Coach]) -> Bool {
  a.size == b.size and every at in 0..a.size { is_flip(a[at], b[a.size - 1 - at]) }
}

// The coaches as they appear at a platform that the train enters with this heading.
fn Train.coaches_facing(self, heading: Heading) -> List<Coach> {
  claim if heading == @heading { result == @coaches } else { is_flipped_row(@coaches, result) }

  if heading == @heading { @coaches } else { @coaches.reversed().map(coach => coach.flipped()) }
}

// Runs on to another platform, with the same coach in front, and stops at the mark.
pub fn Train.stopped_at(self, mark: Int, heading: Heading) -> Train {
  claim result.heading == heading
  claim match heading {
    :left => result.left_of(0) == mark + 1
    :right => result.left_of(result.coaches.size) == mark
  }

  claim if heading == @heading {
    result.coaches == @coaches
  } else {
    is_flipped_row(@coaches, result.coaches)
  }

  claim every id: CoachId { result.has(id) == @has(id) }
  claim if are_distinct(@coaches) { are_distinct(result.coaches) }

  var train = Train { coaches: @coaches_facing(heading), heading }
  train.left = mark - train.nose()
  train
}

// The driver changes ends. Nothing moves at this platform, and the flip shows at the next.
pub fn Train.reversed(take self) -> Train {
  claim result.coaches == old @coaches
    and result.left == old @left
    and result.heading != old @heading

  Train { ..self, heading: if @heading == :left { :right } else { :left } }
}

pub proof fn reversing_flips_the_train(train: Train, mark: Int, heading: Heading) {
  claim is_flipped_row(
    train.stopped_at(mark, heading).coaches,
    train.reversed().stopped_at(mark, heading).coaches,
  )
}

pub type CouplingError =
  | no_such_coach(Text)
  | not_at_an_end(shared_name: Text?)
  | at_both_ends
  | at_the_other_end(Heading)
  | nothing_left
  | same_number(Text)

pub data Halves { rest: Train, portion: Train }

// All of part's coaches are in whole from this position on, the same way round and in the same
// columns.
pub spec fn lies_in(part: Train, whole: Train, from: Int) -> Bool {
  0 <= from
    and from + part.coaches.size <= whole.coaches.size
    and part.coaches == whole.coaches[from..from + part.coaches.size]
    and part.left == whole.left + whole.coaches[..from].sum(coach => Int(coach.length))
}

// The two stand end to end, in either order, exactly where whole does.
pub spec fn make_up(a: Train, b: Train, whole: Train) -> Bool {
  a.coaches.size + b.coaches.size == whole.coaches.size
    and ((lies_in(a, whole, 0) and lies_in(b, whole, a.coaches.size))
      or (lies_in(b, whole, 0) and lies_in(a, whole, b.coaches.size)))
}

// Each of the numbers stands for one vehicle of the portion. One that's repeated after the train
// has run out of such vehicles is ignored.
spec fn are_named(numbers: [Text], portion: [Coach], rest: [Coach]) -> Bool {
  (every number in numbers {
    any coach in portion { coach.id.number == number }
  }) and are_used_up(numbers, portion, rest)
}

spec fn are_used_up(numbers: [Text], portion: [Coach], rest: [Coach]) -> Bool {
  (every coach in portion { surplus(numbers, portion, coach.id.number) >= 0 })
    and (every coach in rest { surplus(numbers, portion, coach.id.number) == 0 })
}

// Two vehicles with no offer have one name.
spec fn are_namesakes(a: Coach, b: Coach) -> Bool {
  a.id != b.id and a.id.number == b.id.number and a.offers.size == 0 and b.offers.size == 0
}

// The vehicle stays behind, and another with its name goes.
pub spec fn Halves.takes_namesake_of(self, id: CoachId) -> Bool {
  any stays in @rest.coaches {
    stays.id == id and any goes in @portion.coaches { are_namesakes(stays, goes) }
  }
}

// How many more times the number is listed than the portion has it.
spec fn surplus(numbers: [Text], portion: [Coach], number: Text) -> Int {
  numbers.count(each => each == number) - portion.count(coach => coach.id.number == number)
}

fn count_of(number: Str, coaches: [Coach]) -> Int {
  coaches.count(coach => coach.id.number == number)
}

// How many vehicles the numbers name, if those are all at the start of this row.
fn named_at_start(numbers: [Text], row: [Coach]) -> Size? {
  claim if result is some(size) { size <= row.size }
  claim every gap in 0..=row.size {
    (result == gap) == are_used_up(numbers, row[..gap], row[gap..])
  }

  var unused = copy numbers, size = 0
  for done, coach in row {
    invariant size == done
    invariant every number: Text {
      unused.count(each => each == number) == surplus(numbers, row[..done], number)
    }

    at = unused.find(coach.id.number) else break
    _ = unused.remove(at)
    size += 1
  }

  if row[size..].any(coach => unused.has(coach.id.number)) { none } else { size }
}

// Where the vehicles that the numbers name begin, if they're all at the end of this row.
fn named_at_end(numbers: [Text], row: [Coach]) -> Size? {
  claim if result is some(cut) { cut <= row.size }
  claim every gap in 0..=row.size {
    (result == gap) == are_used_up(numbers, row[gap..], row[..gap])
  } by {
    counting_from_the_end(numbers, row, gap)
  }

  row.size - try named_at_start(numbers, row.reversed())
}

// Uncouples the vehicles with these numbers, which have to be together at one end. If both ends
// have such vehicles, `end` has to say which are meant.
pub fn Train.split(self, numbers: [Text], end: Heading? = none) -> Halves {
  claim if succeeds {
    make_up(result.rest, result.portion, self)
      and result.rest.heading == @heading
      and result.portion.heading == @heading
      and are_named(numbers, result.portion.coaches, result.rest.coaches)
  }

  claim if succeeds and are_distinct(@coaches) {
    every id: CoachId {
      result.portion.has(id)
          == (@has(id) and numbers.has(id.number) and not result.takes_namesake_of(id))
        and result.rest.has(id) == (@has(id) and not result.portion.has(id))
    }
  }

  claim if succeeds and are_distinct(@coaches) {
    are_distinct(result.rest.coaches) and are_distinct(result.portion.coaches)
  }

  // It's made just if the numbers fit one of the ends that may be meant, and it's made there.
  spec fits_left = end != :right
    and any gap in 1..@coaches.size { are_named(numbers, @coaches[..gap], @coaches[gap..]) }

  spec fits_right = end != :left
    and any gap in 1..@coaches.size { are_named(numbers, @coaches[gap..], @coaches[..gap]) }

  claim succeeds == (fits_left != fits_right)
  claim if succeeds {
    lies_in(if fits_left { result.portion } else { result.rest }, self, 0)
  }

  claim every gap in 1..@coaches.size {
    if succeeds and fits_left and are_named(numbers, @coaches[..gap], @coaches[gap..]) {
      result.portion.coaches.size == gap
    }
  }

  for number in numbers {
    if count_of(number, @coaches) == 0 { fail CouplingError.no_such_coach(number) }
  }

  on_left = named_at_start(numbers, @coaches)
  on_right = named_at_end(numbers, @coaches)
  proof counting_finds_the_named(numbers, @coaches, on_left, on_right)
  if on_left is some(size) and not (0 < size < @coaches.size) { fail CouplingError.nothing_left }

  match (on_left, on_right, end) {
    (some(size), _, some(:left)) | (some(size), none, none) => {
      Halves { rest: @part(size, @coaches.size), portion: @part(0, size) }
    }
    (_, some(cut), some(:right)) | (none, some(cut), none) => {
      Halves { rest: @part(0, cut), portion: @part(cut, @coaches.size) }
    }
    (some(_), some(_), none) => fail CouplingError.at_both_ends
    (some(_), none, some(:right)) => fail CouplingError.at_the_other_end(:left)
    (none, some(_), some(:left)) => fail CouplingError.at_the_other_end(:right)
    (none, none, _) => fail CouplingError.not_at_an_end(
      numbers.first_where(number => count_of(number, @coaches) > 1)
    )
  }
}

// Whatever its vehicles are called, a train can be divided between any two of them.
pub proof fn divides_anywhere(train: Train, gap: Int, numbers: [Text]) {
  require 0 < gap < train.coaches.size
  require numbers == train.coaches[..gap].map(coach => coach.id.number)
  claim (train.split(numbers, :left).portion.coaches.size catch _ { 0 }) == gap

  prove are_named(numbers, train.coaches[..gap], train.coaches[gap..])
}

fn Train.part(self, from: Size, to: Size) -> Train {
  require from <= to <= @coaches.size

  Train { coaches: @coaches[from..to], heading: @heading, left: @left_of(from) }
}

// Another train runs in with this heading, and couples on to the end that it meets.
pub fn Train.joined_by(self, other: Train, heading: Heading) -> Train {
  claim fails == other.coaches.any(a => @coaches.any(b => share_a_coach_number(a, b)))
  claim if succeeds {
    result.heading == @heading
      and make_up(self, other.stopped_at(@end_met_by(heading), heading), result)
  }

  // It doesn't pass through the standing train, so one that's heading left stays on the right.
  claim if succeeds {
    lies_in(self, result, if heading == :left { 0 } else { other.coaches.size })
  }

  claim if succeeds {
    every id: CoachId { result.has(id) == (@has(id) or other.has(id)) }
  }

  claim if succeeds and are_distinct(@coaches) and are_distinct(other.coaches) {
    are_distinct(result.coaches) or not share_no_coach(self, other)
  }

  for coach in other.coaches {
    if @coaches.any(own => own.could_be_taken_for(coach)) {
      fail CouplingError.same_number(coach.id.number)
    }
  }

  arrived = other.stopped_at(@end_met_by(heading), heading)
  match heading {
    :left => Train { ..self, coaches: @coaches + arrived.coaches }
    :right => Train { ..self, coaches: arrived.coaches + @coaches, left: arrived.left }
  }
}

fn Train.end_met_by(self, heading: Heading) -> Int {
  match heading {
    :left => @left + @length() - 1
    :right => @left
  }
}
