import ./coach { CoachId, Door }

// Each coach is ten columns long, with one door near its left end, on the upper side. Those
// whose number begins with a digit take passengers.
fn train_of(numbers: Str, heading: Heading) -> Train {
  words = numbers.words().list()
  coaches = List.filled_by(words.size, at => Coach {
    id: CoachId { drawn_in: numbers, drawn_at: at, number: words[at] },
    length: 10,
    doors: [Door { offset: 1, side: :upper }],
    offers: if words[at][0].is_digit() { [:second] } else { [] },
  })

  Train { coaches, heading }
}

fn Train.numbers(self) -> Text { @coaches.map(coach => coach.id.number).join(" ") }

test "a train stops behind the mark, with the same coach in front" {
  train = train_of("1 2 3", :left)
  expect train.stopped_at(5, :left) == Train { ..train, left: 6 }

  turned = train.stopped_at(5, :right)
  expect (turned.numbers(), turned.left, turned.nose()) == ("3 2 1", -25, 5)
}

test "a reversed train arrives with its order and its doors flipped" {
  arrived = train_of("1 2 3", :left).reversed().stopped_at(0, :left)
  expect arrived.numbers() == "3 2 1"
  expect arrived.coaches[0].doors == [Door { offset: 8, side: :lower }]
}

test "a second reversal undoes the first" {
  start = train_of("1 2 3", :left).stopped_at(0, :left)
  between = start.reversed().stopped_at(40, each(Heading.all))
  expect between.reversed().stopped_at(0, :left) == start
}

test "a split leaves both halves where they stood" {
  train = train_of("1 2 3", :left)
  rear = train.split(["3", "2"])
  expect (rear.rest.numbers(), rear.rest.left) == ("1", 0)
  expect (rear.portion.numbers(), rear.portion.left) == ("2 3", 10)
  expect train.split(["1"]) == Halves { rest: rear.portion, portion: rear.rest }
}

test "only some coaches at one end can be split off" {
  train = train_of("1 2 3", :left)
  expect train.split(["4"]) fails :no_such_coach("4")
  expect train.split(["2"]) fails :not_at_an_end(none)
  expect train.split(["1", "3"]) fails :not_at_an_end(none)
  expect train.split(["1", "2", "3"]) fails :nothing_left
}

fn halves_of(train: Str, numbers: Str) -> (Text, Text) {
  halves = train_of(train, :left).split(numbers.words().map(number => Text(number)))
  (halves.portion.numbers(), halves.rest.numbers())
}

test "a split takes the Loco that's next to its coaches" {
  expect halves_of("Loco 1 2 Loco", each("2 Loco", "Loco 2")) == ("2 Loco", "Loco 1")
  expect halves_of("Loco 1 2 Loco", each("1 Loco", "Loco 1")) == ("Loco 1", "2 Loco")
  expect halves_of("Loco 1 Loco 2", "Loco 2") == ("Loco 2", "Loco 1")
}

test "each name in a split stands for one vehicle" {
  expect halves_of("Loco Loco 1", "Loco") == ("Loco", "Loco 1")
  expect halves_of("Loco Loco 1 Loco", "Loco Loco") == ("Loco Loco", "1 Loco")
  expect halves_of("Loco Loco 1 2", "Loco 1") fails :not_at_an_end("Loco")
  expect halves_of("Loco 1 Loco", "Loco Loco") fails :not_at_an_end("Loco")
  expect halves_of("Loco 1 Loco", "Loco Loco 1") fails :nothing_left
}

test "a name that's listed too often takes all that there are" {
  expect halves_of("Loco 1 2", "Loco 1 1 Loco") == ("Loco 1", "2")
  expect halves_of("Loco Loco 1", "Loco Loco Loco") == ("Loco Loco", "1")
}

test "a split that fits both ends is refused" {
  expect halves_of("Loco 1 Loco", each("Loco", "Loco 1", "1 Loco")) fails :at_both_ends
}

test "a train joins at the end that it meets" {
  standing = train_of("1 2", :left)
  from_behind = standing.joined_by(train_of("8 9", :left), :left)
  expect (from_behind.numbers(), from_behind.left) == ("1 2 8 9", 0)

  nose_to_nose = standing.joined_by(train_of("8 9", :left), :right)
  expect (nose_to_nose.numbers(), nose_to_nose.left) == ("9 8 1 2", -20)
  expect nose_to_nose.heading == :left
}

test "a join can't give a train two coaches with one number" {
  expect train_of("1 2", :left).joined_by(train_of("2 3", :left), :left) fails :same_number("2")
}

test "a join may bring together vehicles with one name, unless either has an offer" {
  standing = train_of("Loco 1", :left)
  var other = train_of("Loco 2 Loco", :left)
  expect standing.joined_by(other, :left).numbers() == "Loco 1 Loco 2 Loco"

  other = train_of("2 Loco", :left)
  other.coaches[1].offers = [each(:first, :second, :bike)]
  expect standing.joined_by(other, :left) fails :same_number("Loco")
  expect other.joined_by(standing, :left) fails :same_number("Loco")
}
