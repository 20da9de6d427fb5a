// Why counting off vehicles from one end finds just the ones that a split names.
part of train

// What `Train.split` knows once it has counted from both ends.
proof fn counting_finds_the_named(numbers: [Text], row: [Coach], on_left: Size?, on_right: Size?) {
  require every number in numbers {
    any coach in row { coach.id.number == number }
  }

  require every gap in 0..=row.size {
    (on_left == gap) == are_used_up(numbers, row[..gap], row[gap..])
  }

  require every gap in 0..=row.size {
    (on_right == gap) == are_used_up(numbers, row[gap..], row[..gap])
  }

  claim every gap in 0..=row.size {
    (on_left == gap) == are_named(numbers, row[..gap], row[gap..])
  } by {
    // The train has every number, so using them all up is the same as naming the vehicles.
    none_is_missing(numbers, row[..gap], row[gap..])
  }

  claim every gap in 0..=row.size {
    (on_right == gap) == are_named(numbers, row[gap..], row[..gap])
  } by {
    none_is_missing(numbers, row[gap..], row[..gap])
  }

  // A count that takes all of the train, or none of it, does so from either end.
  claim (on_right == 0) == (on_left == row.size) and (on_right == row.size) == (on_left == 0)

  claim if on_left is some(size) and size <= row.size {
    are_named(numbers, row[..size], row[size..])
  }

  claim if on_right is some(cut) and cut <= row.size { are_named(numbers, row[cut..], row[..cut]) }

  // A gap at either end leaves all of the row on one side, and nothing on the other.
  prove identical(row[0..], row[..row.size])
  prove identical(row[..0], row[row.size..])
}

proof fn counting_from_the_end(numbers: [Text], row: [Coach], gap: Int) {
  require 0 <= gap <= row.size

  spec size = row.size - gap
  claim are_used_up(numbers, row.reversed()[..size], row.reversed()[size..])
    == are_used_up(numbers, row[gap..], row[..gap])

  prove identical(row.reversed()[..size], row[gap..].reversed())

  // Reversing the vehicles doesn't change how many have each name.
  prove every number: Text {
    surplus(numbers, row[gap..].reversed(), number) == surplus(numbers, row[gap..], number)
  }
}

proof fn none_is_missing(numbers: [Text], portion: [Coach], rest: [Coach]) {
  require every number in numbers {
    (any coach in portion { coach.id.number == number })
      or any coach in rest { coach.id.number == number }
  }

  claim are_named(numbers, portion, rest) == are_used_up(numbers, portion, rest)
}
