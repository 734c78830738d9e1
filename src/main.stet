// The command line. This is the only module that reads or prints.
import cli
import io
import system
import ./agreed_file { AgreedFile }
import ./conversion
import ./editions { Editions }
import ./equivalents
import ./fraction { Count, Positive, Uncountable }
import ./mistake { Mistake }
import ./notes
import ./part { Part }
import ./playing_order
import ./route { Route }
import ./timeline { Timeline }

// Finds the same place in two editions of a piece of music.
type Command =
  // print a table of equivalent places, and any cuts
  | compare(first: cli.File, second: cli.File, CompareOptions)
  // convert rehearsal notes (- for standard input) from one part's places to another's
  | notes(from: cli.File, to: cli.File, notes: cli.FileOrDash, NotesOptions)
  // print one part in playing order, to check how it was typed
  | unfold(part: cli.File)

data CompareOptions {
  every_bar: Bool,    // give each bar a row of its own
  agreed: cli.File?,  // a file of places that the players have agreed on
}

data NotesOptions {
  once: Bool,         // give one line to a note that's in the same place every time through
  agreed: cli.File?,  // a file of places that the players have agreed on
}

Command is cli.Cli
CompareOptions is cli.Cli
NotesOptions is cli.Cli

data Output { text: Text, exit_code: u8 = 0 }

// Input that can't be used, with the message for the user.
data Refusal { message: Text }

data Loaded { part: Part, route: Route }

// It takes the part, so that a long one's memory is free for the other's timeline.
fn Loaded.into_timeline(take self, whole: Positive) -> Timeline { Timeline(@part, @route, whole) }

fn refusal(file_name: Str, mistake: Mistake) -> Refusal {
  Refusal { message: "{file_name}:{mistake.line}: {mistake.message}" }
}

// An editor shows each of these as a line break, so a comment or a note has to end there.
fn with_line_feeds(text: Str) -> Text {
  text.replace("\r\n", "\n").replace("\r", "\n").replace("\u{2028}", "\n").replace("\u{2029}", "\n")
}

fn read_typed(file: cli.File) -> Text {
  with_line_feeds(io.read_text(file.path()) catch e { fail Refusal { message: e.unquoted() } })
}

fn load_part(file: cli.File) -> Loaded {
  text = read_typed(file)
  {
    typed = part.parse(text, file.text())
    Loaded { part: typed, route: route.unfold(typed) }
  } catch mistake {
    fail refusal(file.text(), mistake)
  }
}

// Every beat has to be divisible by each of `beat_divisors`.
fn load_editions(
  first_file: cli.File,
  second_file: cli.File,
  agreed: cli.File?,
  beat_divisors: [Count] = [],
) -> Editions {
  var first = load_part(first_file), second = load_part(second_file)
  if first.part.name == second.part.name {
    first.part.name = first_file.text()
    second.part.name = second_file.text()
  }

  {
    lines = if agreed is some(file) {
      agreed_file.parse(read_typed(file), first.part.name, second.part.name)
    } else {
      AgreedFile.empty()
    }

    editions_of(first, second, lines, beat_divisors)
  } catch Mistake(mistake) {
    fail refusal(agreed?.text() else panic("no lines have no mistakes"), mistake)
  }
}

fn editions_of(
  take first: Loaded,
  take second: Loaded,
  lines: AgreedFile,
  beat_divisors: [Count],
) -> Editions {
  grid = fraction.common_grid(timeline.divisors(first.part) + timeline.divisors(second.part))
  beat_divisions = fraction.common_grid(beat_divisors + lines.divisors())
  whole = grid.checked_mul(beat_divisions) else fail Uncountable {}
  ours = first.into_timeline(whole)
  theirs = second.into_timeline(whole)
  agreed = lines.measure(ours, theirs)
  Editions(ours, theirs, agreed)
}

fn convert_notes(
  from: cli.File,
  to: cli.File,
  file: cli.FileOrDash,
  options: NotesOptions,
) -> Output {
  bytes = io.reader_or_stdin(file.path()).read_all() catch e {
    fail Refusal { message: e.unquoted() }
  }

  text = bytes.utf8() else fail Refusal { message: "{file.text()}: it isn't UTF-8" }
  converted = {
    list = notes.parse(with_line_feeds(text))
    editions = load_editions(from, to, options.agreed, notes.divisors(list))
    conversion.convert(editions, list, if options.once { :every_time } else { :this_time })
  } catch Mistake(mistake) {
    fail refusal(file.text(), mistake)
  }

  Output { text: converted.text, exit_code: if converted.is_flagged { 1 } else { 0 } }
}

fn unfold(file: cli.File) -> Text {
  loaded = load_part(file)
  whole = fraction.common_grid(timeline.divisors(loaded.part))
  playing_order.text(Timeline(loaded.part, loaded.route, whole))
}

fn run(command: Command) -> Output {
  match command {
    :compare(first, second, options) => Output {
      text: equivalents.text(load_editions(first, second, options.agreed), options.every_bar),
    }
    :notes(from, to, file, options) => convert_notes(from, to, file, options)
    :unfold(file) => Output { text: unfold(file) }
  }
}

fn main() -> u8 {
  command = cli.read<Command>("concordance") catch e { return cli.report(e) }
  output = run(command) catch e {
    return match e {
      Refusal(refused) => io.report(2, "concordance: {system.unquoted_line(refused.message)}")
      Uncountable(_) =>
        io.report(2, "concordance: the bars are too long or too finely divided to count exactly")
    }
  }

  io.with_stdout(add => add(output.text)) catch e {
    return io.report(3, "concordance: the output is incomplete: {e}")
  }

  output.exit_code
}
