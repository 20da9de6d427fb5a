// Reads the lines of a journey.
import ./clock { Time }
import ./platform { PlatformName }
import ./source { Line, tidy_name }
import ./train { Heading }

pub data Join { standing: Text, name: Text, line: Line }

pub data Leave { time: Time, line: Line }

// A join decides where the train comes to rest, so it's part of the stop above it. A `leave` is
// part of the stop below it, which the train leaves for.
pub data Stop {
  platform: PlatformName,
  heading: Heading?,
  leave: Leave? = none,
  arrives: Time? = none,
  join: Join? = none,
}

// `end` is the left or the right end of the train as it stands, if the line says which.
pub data Split { numbers: List<Text>, end: Heading?, name: Text }

pub type Action = stop(Stop) | reversal | split(Split)

pub data Step { action: Action, line: Line }

pub fn read(lines: [Line], platforms: Set<PlatformName>) -> List<Step> {
  var steps = List<Step>(), leave: Leave? = none
  for at, line in lines {
    match line.keyword_and_rest() {
      ("stop", rest) => {
        stop = Stop { ..read_stop(rest, line, platforms), leave: leave.take() }
        steps.push(Step { action: :stop(stop), line })
      }
      ("leave", rest) => leave = read_leave(rest, line, lines[at + 1..])
      ("reverse", "") => steps.push(Step { action: :reversal, line })
      ("split", rest) => steps.push(Step { action: read_split(rest, line), line })
      ("join", rest) => steps.push(with_join(steps.pop(), read_join(rest, line)))
      else => fail line.mistake("expected 'stop …', 'leave …', 'reverse', 'split …' or 'join …'")
    }
  }

  steps
}

fn read_stop(text: Str, line: Line, platforms: Set<PlatformName>) -> Stop {
  whole = read_place(text, line)

  // A station or a platform may have "at" in its own name.
  (before, some(time)) = text.cut_last(' ') else return whole
  place = before.trim_end().strip_suffix(" at") else return whole
  if time.has(',') or platforms.has(whole.platform) { return whole }

  Stop { ..read_place(place.trim_end(), line), arrives: read_time(time, line) }
}

fn read_leave(text: Str, line: Line, below: [Line]) -> Leave {
  if below.is_empty() or below[0].keyword_and_rest().0 != "stop" {
    fail line.mistake("a 'leave' has to come straight before a stop of the same journey")
  }

  Leave { time: read_time(text, line), line }
}

fn read_time(text: Str, line: Line) -> Time {
  clock.read(text) else fail line.mistake("'{text}' isn't a time: {clock.how_to_write}")
}

fn read_place(text: Str, line: Line) -> Stop {
  (name, heading) = cut_arrow(text)
  Stop { platform: platform.read_name(name, line), heading }
}

fn cut_arrow(text: Str) -> (Str, Heading?) {
  heading: Heading? = Heading.all.first_where(way => text.bytes.last() == way.arrow)
  (if heading is none { text } else { text[..text.size - 1] }, heading)
}

fn read_split(text: Str, line: Line) -> Action {
  (coaches, rest) = text.cut_text(" as ")
  (numbers, end) = cut_arrow(coaches.trim_end())
  name = (if numbers.is_blank() { none } else { rest })
    else fail line.mistake("expected coaches and a name for them, as in 'split 21 22 as R 11'")
  :split(Split { numbers: numbers.words().map(number => Text(number)), end, name: tidy_name(name) })
}

fn read_join(text: Str, line: Line) -> Join {
  if text.is_empty() { fail line.mistake("expected a train, as in 'join RE 1'") }
  (standing, name) = text.cut_text(" as ")
  Join { standing: tidy_name(standing), name: tidy_name(name else standing), line }
}

fn with_join(previous: Step?, join: Join) -> Step {
  some(Step { action: :stop(stop), line }) =
    previous else fail join.line.mistake("a join has to come straight after its stop")
  if stop.join is not none {
    fail join.line.mistake("a train can join only one other at a stop")
  }

  Step { action: :stop(Stop { ..stop, join }), line }
}
