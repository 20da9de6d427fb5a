// A platform, and the ruler that it's drawn as: |-<--A----|----B----|
import ./source { Line, Section }
import ./train { Heading }

// A sector has the columns from `start` up to, and not including, `end`.
pub data Sector { letter: Char, start: Int, end: Int }

pub data PlatformName { station: Text, number: Text }

pub PlatformName is Shown {
  fn text(self) -> Text { "{@station}, {@number}" }
}

pub data Mark { column: Int, heading: Heading }

pub type Platform {
  pub readonly name: PlatformName,
  pub readonly sectors: List<Sector>,
  pub readonly marks: List<Mark>,
  pub readonly ruler: Text,  // as drawn, from column 0
}
  claim are_apart(@sectors)

// The sectors run from left to right, and no two share a column or a letter.
spec fn are_apart(sectors: [Sector]) -> Bool {
  every right in 0..sectors.size {
    every left in 0..right {
      sectors[left].end <= sectors[right].start and sectors[left].letter != sectors[right].letter
    }
  }
}

// Returns none if the column is beyond the platform.
pub fn Platform.sector_at(self, column: Int) -> Char? {
  claim every sector in @sectors {
    if sector.start <= column < sector.end { result == sector.letter }
  }

  @sectors.first_where(sector => sector.start <= column < sector.end)?.letter
}

// Reads "Bern, 6". A station's own name may have a comma in it.
pub fn read_name(text: Str, line: Line) -> PlatformName {
  (station, number) = text.cut_last(',')
  name = PlatformName {
    station: source.tidy_name(station),
    number: source.tidy_name(number else ""),
  }

  if name.station.is_empty() or name.number.is_empty() {
    fail line.mistake("expected a station and a platform, as in 'Bern, 6'")
  }

  name
}

pub fn read(name: PlatformName, section: Section) -> Platform {
  [line] = section.body else fail section.head.mistake("a platform needs one line, its ruler")
  ruler = line.text.trim()
  Platform { name, sectors: read_sectors(ruler, line), marks: read_marks(ruler, line), ruler }
}

fn read_sectors(ruler: Str, line: Line) -> List<Sector> {
  claim if succeeds { are_apart(result) }

  pieces = ruler.split('|').list()
  if pieces.size < 3 {
    fail line.mistake("expected a ruler, as in '|-<--A----|----B----|'")
  }

  if not is_made_of(pieces[0] + pieces[pieces.size - 1], " <>") {
    fail line.mistake("only a stopping mark can be beyond the platform's ends")
  }

  var sectors = List<Sector>(), bar = pieces[0].size
  for piece in pieces[1..pieces.size - 1] {
    invariant are_apart(sectors) and every sector in sectors { sector.end <= bar }

    letter = read_letter(piece, line)
    if sectors.any(sector => sector.letter == letter) {
      fail line.mistake("there are two sectors {letter}")
    }

    // A bar belongs to the sector on its right, but the two outer bars are already off the
    // platform.
    start = if sectors.is_empty() { bar + 1 } else { bar }
    bar += 1 + piece.size
    sectors.push(Sector { letter, start, end: bar })
  }

  sectors
}

fn is_made_of(text: Str, allowed: Str) -> Bool { text.bytes.all(byte => allowed.has(byte)) }

fn read_letter(piece: Str, line: Line) -> Char {
  match piece.bytes.filter(byte => not " -<>".has(byte)) {
    [letter] if letter is 'A'..='Z' => Char(letter)
    else => fail line.mistake("a sector is dashes and one capital letter, not '|{piece}|'")
  }
}

fn read_marks(ruler: Str, line: Line) -> List<Mark> {
  var marks = List<Mark>()
  for heading in Heading.all {
    column = ruler.find(heading.arrow) else continue
    if ruler.find_last(heading.arrow) != column {
      fail line.mistake("there are two stopping marks '{Char(heading.arrow)}'")
    }

    marks.push(Mark { column, heading })
  }

  if marks.is_empty() {
    fail line.mistake("the ruler needs a stopping mark, '<' or '>'")
  }

  marks
}
