import ./coach { CoachId, Door }

// Each coach is ten columns long, with one door near its left end, on the upper side.
fn train_of(numbers: Str, heading: Heading) -> Train {
  coaches = numbers.words().map(number => Coach {
    id: CoachId { drawn_in: "IC 1", number },
    length: 10,
    doors: [Door { offset: 1, side: :upper }],
  })

  Train { coaches, heading }
}

fn Train.numbers(self) -> Text { @coaches.map(coach => coach.id.number).join(" ") }

test "a train stops behind the mark, with the same coach in front" {
  train = train_of("1 2 3", :left)
  expect train.stopped_at(5, :left) == Train { ..train, left: 6 }

  turned = train.stopped_at(5, :right)
  expect (turned.numbers(), turned.left, turned.nose()) == ("3 2 1", -25, 5)
}

test "a reversed train arrives with its order and its doors flipped" {
  arrived = train_of("1 2 3", :left).reversed().stopped_at(0, :left)
  expect arrived.numbers() == "3 2 1"
  expect arrived.coaches[0].doors == [Door { offset: 8, side: :lower }]
}

test "a second reversal undoes the first" {
  start = train_of("1 2 3", :left).stopped_at(0, :left)
  between = start.reversed().stopped_at(40, each(Heading.all))
  expect between.reversed().stopped_at(0, :left) == start
}
