// Reads a train from its drawing: a row of coaches, and a row of destination brackets.
//
//   <[Loco][: 11 1st :][: 12 2nd bike :]
//          \__ Brig __/\__ Zweisimmen _/
import unicode
import ./coach { Coach, CoachId, Door, Lettering, Offer, Side }
import ./source { Line, Section }
import ./train { Heading, Train, are_distinct }

// A bracket as the editor drew it, over the columns from `start` up to, and not including, `end`.
data DrawnBracket { station: Text, start: Int, end: Int }

// No coach can be mistaken for another, in this drawing or in one with another name.
pub spec fn have_own_ids(coaches: [Coach], name: Str) -> Bool {
  are_distinct(coaches) and every coach in coaches { coach.id.drawn_in == name }
}

// `abbreviations` has the station that each one stands for.
pub fn read(name: Str, section: Section, abbreviations: Map<Text, Text>) -> Train {
  claim if succeeds { have_own_ids(result.coaches, name) }

  if section.body.size is not 1..=2 {
    fail section.head.mistake("a train needs a row of coaches, and a row of brackets below it")
  }

  var train = read_row(name, section.body[0])

  // A locomotive by itself has no brackets.
  line = section.body[section.body.size - 1]
  brackets = if section.body.size == 2 {
    read_brackets(line, abbreviations)
  } else {
    List<DrawnBracket>()
  }

  for at in 0..train.coaches.size {
    train.coaches[at].destination =
      destination(train.coaches[at], train.left_of(at), brackets, line)
  }

  for bracket in brackets {
    if not train.coaches.any(coach => coach.destination == bracket.station) {
      fail line.mistake("the bracket for {bracket.station} isn't under any passenger coach")
    }
  }

  train
}

fn read_row(name: Str, line: Line) -> Train {
  claim if succeeds { have_own_ids(result.coaches, name) }

  // From here on a byte is a column. A no-break space, for one, would count as two.
  for index, char in line.text.char_list() {
    if char.utf8_size() > 1 {
      code = Int(char).hex(4).upper_ascii()
      fail line.mistake("coaches are drawn in plain ASCII, but column {index + 1} has U+{code}")
    }
  }

  row = line.text.trim()
  heading: Heading = match (row.starts_with("<"), row.ends_with(">")) {
    (true, false) => :left
    (false, true) => :right
    else => fail line.mistake("a train needs one arrow at its front, as in '<[…]' or '[…]>'")
  }

  boxes = row.trim_prefix("<").trim_suffix(">").strip_prefix("[")?.strip_suffix("]")
    else fail not_end_to_end(line)
  var coaches = List<Coach>()
  for inside in boxes.split_text("][") {
    invariant every at, coach in coaches { coach.id.drawn_at == at }

    coach = read_coach(name, coaches.size, inside, line)
    if coaches.any(other => other.could_be_taken_for(coach)) {
      fail line.mistake("there are two coaches {coach.id.number}")
    }

    coaches.push(coach)
  }

  Train { coaches, heading, left: line.text.bytes.find_or_end('[') }
}

fn not_end_to_end(line: Line) -> source.Mistake {
  line.mistake("coaches are drawn end to end, as in '<[: 1 1st :][: 2 2nd :]'")
}

const door_symbols = ascii_set_where(byte => Side.all.any(side => side.symbol == byte))

fn offer_marked(word: Str) -> Offer? { Offer.all.first_where(offer => offer.mark == word) }

// Reads what's between a coach's square brackets.
fn read_coach(drawn_in: Str, drawn_at: Size, inside: Str, line: Line) -> Coach {
  if inside.has('[') or inside.has(']') { fail not_end_to_end(line) }

  var doors = List<Door>(), lettering = List<Lettering>(), offset = 1
  for run in inside.split_in(door_symbols) {
    if not run.is_blank() {
      lettering.push(Lettering { offset: offset + run.bytes.skip(0, " "), text: run.trim() })
    }

    offset += run.size
    if Side.all.first_where(side => side.symbol == inside.get(offset - 1)) is some(side) {
      doors.push(Door { offset, side })
    }

    offset += 1
  }

  (number, offers) = read_lettering(lettering.map(run => run.text).join(" "), line)
  if doors.is_empty() and not offers.is_empty() {
    fail line.mistake("coach {number} needs a door, which is drawn as ':'")
  }

  id = CoachId { drawn_in, drawn_at, number }
  Coach { id, length: inside.size + 2, doors, offers, lettering }
}

fn read_lettering(text: Str, line: Line) -> (Text, List<Offer>) {
  (number, marks) = text.cut(' ')
  is_alphanumeric = number.bytes.all(byte => byte.is_letter() or byte.is_digit())
  if number.is_empty() or not is_alphanumeric or offer_marked(number) is not none {
    fail line.mistake("a coach begins with its number, in digits or letters, but found '{text}'")
  }

  var offers = List<Offer>()
  for word in (marks else "").words() {
    offer = offer_marked(word)
      else fail line.mistake("coach {number} is marked '{word}', which isn't 1st, 2nd or bike")
    offers.push(offer)
  }

  (number, offers)
}

fn read_brackets(line: Line, abbreviations: Map<Text, Text>) -> List<DrawnBracket> {
  misdrawn = line.mistake(`a bracket is drawn as in '\__ Brig __/'`)
  pieces = line.text.split('\\').list()
  if not pieces[0].is_blank() { fail misdrawn }

  var brackets = List<DrawnBracket>(), start = unicode.display_width(pieces[0])
  for piece in pieces[1..] {
    // Only the last slash closes the bracket, because of names such as Biel/Bienne.
    inside = piece.trim_end().strip_suffix("/") else fail misdrawn
    label = source.tidy_name(inside.replace("_", " "))
    if label.is_empty() { fail misdrawn }
    station = abbreviations.get(label) else label
    brackets.push(DrawnBracket { station, start, end: start + unicode.display_width(inside) + 2 })
    start += 1 + unicode.display_width(piece)
  }

  brackets
}

// A bracket covers each passenger coach that it touches, if only by a column.
fn destination(coach: Coach, left: Int, brackets: [DrawnBracket], line: Line) -> Text? {
  if coach.offers.is_empty() { return none }

  match brackets.filter(bracket => bracket.start < left + coach.length and left < bracket.end) {
    [] => fail line.mistake("coach {coach.id.number} has no destination bracket below it")
    [bracket] => bracket.station
    [a, b, ..] => fail line.mistake(
      "coach {coach.id.number} is above the brackets for both {a.station} and {b.station}"
    )
  }
}
