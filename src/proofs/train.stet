// Why counting off vehicles from one end finds just the ones that a split names.
part of train

proof fn counting_from_the_end(numbers: [Text], row: [Coach], gap: Int) {
  require 0 <= gap <= row.size

  spec size = row.size - gap
  claim are_used_up(numbers, row.reversed()[..size], row.reversed()[size..])
    == are_used_up(numbers, row[gap..], row[..gap])

  prove identical(row.reversed()[..size], row[gap..].reversed())

  // Reversing the vehicles doesn't change how many have each name.
  prove every number: Text {
    surplus(numbers, row[gap..].reversed(), number) == surplus(numbers, row[gap..], number)
  }
}

proof fn none_is_missing(numbers: [Text], portion: [Coach], rest: [Coach]) {
  require every number in numbers {
    (any coach in portion { coach.id.number == number })
      or any coach in rest { coach.id.number == number }
  }

  claim are_named(numbers, portion, rest) == are_used_up(numbers, portion, rest)
}
