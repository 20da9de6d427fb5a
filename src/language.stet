// The editor's phrases for one language. Every word that a passenger reads comes from here.
import ./source { Line, Section, tidy_name }

pub type Blank =
  | train
  | station
  | platform
  | stations
  | offer
  | sectors
  | coaches
  | coach
  | doors
  | time

// A phrase has to show all of its blanks, so that no wording can hide a coach or a door.
pub table Phrase | key: Str  | blanks: [Blank] {
  title          | "title"   | [:train, :station, :platform]
  to             | "to"      | [:stations]
  first          | "1st"     | []
  second         | "2nd"     | []
  bike           | "bike"    | []
  board          | "board"   | [:offer, :sectors, :coaches]
  no_coach       | "none"    | [:offer]
  beyond         | "beyond"  | [:coach, :doors]
  closed         | "closed"  | [:coaches]
  ends           | "ends"    | []
  conjunction    | "and"     | []
  departs        | "departs" | [:time]
  arrives        | "arrives" | [:time]
}

type Piece =
  | words(Text)
  | blank(Blank)                        // {sectors}
  | form(Blank, one: Text, many: Text)  // {sectors:sector|sectors}

pub type Language {
  pub readonly name: Text,
  phrases: Map<Phrase, List<Piece>>,
  station_names: Map<Text, Text>,
}

pub fn Language.station_name(self, station: Str) -> Text {
  @station_names.get(station) else station
}

// Each blank is filled with a list, as in "A, B and C".
pub fn Language.say(self, phrase: Phrase, values: [(Blank, List<Text>)] = []) -> Text {
  pieces = @phrases.get(phrase) else panic("a language that lacks a phrase is refused")
  var text = ""
  for piece in pieces {
    match piece {
      :words(words) => text.add(words)
      :blank(blank) => text.add(@list(items_for(blank, values)))
      :form(blank, one, many) =>
        text.add(if items_for(blank, values).size == 1 { one } else { many })
    }
  }

  text
}

fn items_for(blank: Blank, values: [(Blank, List<Text>)]) -> [Text] {
  at = values.find_where(value => value.0 == blank)
    else panic("callers fill all of a phrase's blanks")
  values[at].1
}

fn Language.list(self, items: [Text]) -> Text {
  if items.size < 2 { return items.join("") }
  last = items.size - 1
  "{items[..last].join(", ")} {@say(:conjunction)} {items[last]}"
}

// The phrases that show a time are needed only if the stops have times.
pub fn read(name: Str, section: Section, has_times: Bool = false) -> Language {
  var language = Language { name, phrases: Map(), station_names: Map() }
  for line in section.body { language.define(line) }

  needed = Phrase.all.filter(phrase => has_times or not phrase.blanks.has(:time))
  missing = needed.filter(phrase => not language.phrases.has(phrase))
  if not missing.is_empty() {
    fail section.head.mistake(
      "these phrases are missing: {missing.map(phrase => phrase.key).join(", ")}"
    )
  }

  language
}

fn Language.define(edit self, line: Line) {
  (left, right) = line.text.cut('=')
  key = tidy_name(left)
  wording = (right else "").trim()
  if wording.is_empty() { fail line.mistake("expected a phrase, as in 'and = und'") }

  twice = line.mistake("'{key}' is given twice")
  if key.strip_prefix("station ") is some(station) {
    if @station_names.has(station) { fail twice }
    @station_names[station] = wording
  } else {
    phrase = Phrase.all.first_where(phrase => phrase.key == key)
      else fail line.mistake("there's no phrase called '{key}'")
    if @phrases.has(phrase) { fail twice }
    @phrases[phrase] = read_wording(phrase, wording, line)
  }
}

fn read_wording(phrase: Phrase, wording: Str, line: Line) -> List<Piece> {
  unpaired = line.mistake("the braces don't pair up")
  var pieces = List<Piece>(), rest = wording
  loop {
    (words, opened) = rest.cut('{')
    if words.has('}') { fail unpaired }
    pieces.push(:words(words))
    (inside, some(after)) = (opened else break).cut('}') else fail unpaired
    pieces.push(read_blank(phrase, inside, line))
    rest = after
  }

  for blank in phrase.blanks {
    if not pieces.has(:blank(blank)) {
      fail line.mistake("'{phrase.key}' has to show \{{blank.name}}")
    }
  }

  pieces
}

fn read_blank(phrase: Phrase, inside: Str, line: Line) -> Piece {
  (name, forms) = inside.cut(':')
  blank = phrase.blanks.first_where(blank => blank.name == name)
    else fail line.mistake("'{phrase.key}' has no \{{name}}")
  match forms?.split_text("|") {
    none => :blank(blank)
    some([one, many]) => :form(blank, one, many)
    else => fail line.mistake("expected a singular and a plural, as in \{{name}:one|many}")
  }
}
