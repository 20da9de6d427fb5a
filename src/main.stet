// The command: it reads the editor's files, and prints a notice for each train at each station.
import cli
import io
import system
import ./notice
import ./selection { Selection }
import ./source { Mistake, Section }
import ./timetable { Timetable }

// Follows each coach along its journey, and tells passengers where to stand.
data Options {
  files: List<cli.File>,  // phrases, platforms, trains and journeys (default: standard input)
  languages: List<Text>,  // print only this language
  stations: List<Text>,   // print only the notices for this station
  trains: List<Text>,     // print only the notices for this train
  from: Text?,            // print only the notices for this time or later
  until: Text?,           // print only the notices for this time or earlier
}

Options is cli.Cli {
  files as "FILE",
  languages as "-l --language NAME",
  stations as "-s --station NAME",
  trains as "-t --train NAME",
  from as "--from TIME",
  until as "--until TIME"
}

// Reading a file twice would run its journeys twice. Names are compared as they're spelled.
fn named_twice(files: [cli.File]) -> Text? {
  var names = Set<Text>()
  for file in files {
    if not names.add(file.text()) { return file.text() }
  }

  none
}

fn read_sections(files: [cli.File]) -> List<Section> {
  if files.is_empty() { return source.sections("stdin", io.read_stdin()) }

  var sections = List<Section>()
  for file in files {
    sections.append(source.sections("{file}", io.read(file.path())))
  }

  sections
}

fn print_notices(plan: Timetable, selected: Selection) {
  io.with_stdout(add => {
    var separator = ""
    for language in selected.languages {
      for index in selected.calls {
        add(separator + notice.write(plan, index, language))
        separator = "\n"
      }
    }
  })
}

fn report(exit_code: u8, message: Str) -> u8 {
  io.report(exit_code, "coachstop: {system.unquoted_line(message)}")
}

fn main() -> u8 {
  options = cli.read<Options>("coachstop") catch e { return cli.report(e) }
  if named_twice(options.files) is some(name) { return report(2, "the file {name} is named twice") }
  period = selection.read_period(options.from, options.until) catch e {
    return report(2, e.message)
  }

  plan = timetable.read(read_sections(options.files)) catch e {
    return match e {
      Mistake(mistake) => report(1, mistake.message)
      io.Error(error) => report(2, "{error}")
    }
  }

  if plan.routes.calls.is_empty() { return report(1, "the input has no 'train' section") }
  if plan.languages.is_empty() { return report(1, "the input has no 'language' section") }

  selected = selection.select(
    plan, options.languages, options.stations, options.trains, period,
  ) catch e {
    return report(2, e.message)
  }

  plan.names.check_cut_names(plan.routes, selected.calls, selected.languages) catch e {
    return report(1, e.message)
  }

  print_notices(plan, selected) catch e { return report(3, "the output is incomplete: {e}") }
  0
}
