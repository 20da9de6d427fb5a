// Turns a printed notice back into facts, to compare with the ones in answers.tests.

// The parser understands only these phrases.
pub const terse_phrases = """
  language terse
    title = title \{train} \{station} \{platform}
    to = to \{stations}
    1st = 1st
    2nd = 2nd
    bike = bike
    board = board \{offer} \{sectors} / \{coaches}
    none = none \{offer}
    beyond = \{coach} \{doors}
    closed = closed \{coaches}
    ends = ends
    and = ,
    departs = departs \{time}
    arrives = arrives \{time}
  """

pub fn printed_facts(printed: Str) -> List<Text> {
  var paragraphs = printed.split_text("\n\n")
  var facts = printed_diagram(paragraphs.remove(1)), destinations = List<Text>()
  without_commas = paragraphs.join("\n").replace(",", "")
  for line in without_commas.lines() {
    words = line.words().map(word => Text(word))
    match words {
      ["title" | "closed" | "ends", ..] => facts.push(words.join(" "))
      ["to", ..] => destinations = words[1..]
      ["board" | "none", ..] => facts.extend(destinations.map(to => "{to} {words.join(" ")}"))
      ["!", coach, ..] => facts.extend(words[2..].map(door => "beyond {coach} {door}"))
      else => facts.push("unexpected: {line}")
    }
  }

  facts.sorted()
}

fn printed_diagram(diagram: Str) -> List<Text> {
  lines = diagram.lines()
  origin = lines[0].bytes.skip(0, " ")
  var facts: List<Text> = ["ruler {lines[0][origin..]}"]
  for line in lines[1..] {
    var start = 0
    for at, symbol in line.bytes {
      match symbol {
        '[' | '\\' => start = at
        ']' | '/' => {
          kind = if symbol == ']' { "vehicle" } else { "bracket" }
          facts.push("{kind} {words_in(line[start..at])} at {(start - origin, at - origin)}")
        }
        '<' | '>' | ':' | '\'' | '.' | '!' => facts.push("{Char(symbol)} at {at - origin}")
        else => {}
      }
    }
  }

  facts
}

// The words are sorted, because a flip may change their order.
pub fn words_in(drawn: Str) -> Text {
  drawn.split_in(filling).filter(word => not word.is_empty()).sorted().join(" ")
}

const filling = ascii_set("[]\\/:'.!_ ")
