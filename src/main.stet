// The command line. This is the only module that reads or prints.
import cli
import io
import system
import ./fraction { Count, Uncountable }
import ./mistake { Mistake }
import ./part { Part }
import ./report
import ./route { Route }
import ./timeline { Timeline }

// Finds the same place in two editions of a piece of music.
type Command =
  | unfold(part: cli.File)  // print one part in playing order, to check how it was typed

Command is cli.Cli

// Input that can't be used, with the message for the user.
data Refusal { message: Text }

data Loaded { part: Part, route: Route }

fn refusal(file_name: Str, mistake: Mistake) -> Refusal {
  Refusal { message: "{file_name}:{mistake.line}: {mistake.message}" }
}

fn load_part(file: cli.File) -> Loaded {
  text = io.read_text(file.path()) catch e { fail Refusal { message: e.unquoted() } }
  {
    typed = part.parse(text, file.text())
    Loaded { part: typed, route: route.unfold(typed) }
  } catch mistake {
    fail refusal(file.text(), mistake)
  }
}

fn unfold(file: cli.File) -> Text {
  loaded = load_part(file)
  whole = fraction.common_grid(timeline.divisors(loaded.part))
  report.playing_order(Timeline(loaded.part, loaded.route, whole))
}

fn run(command: Command) -> Text {
  match command {
    :unfold(file) => unfold(file)
  }
}

fn main() -> u8 {
  command = cli.read<Command>("concordance") catch e { return cli.report(e) }
  output = run(command) catch e {
    return match e {
      Refusal(refused) => io.report(2, "concordance: {system.unquoted_line(refused.message)}")
      Uncountable(_) =>
        io.report(2, "concordance: the bars are too long or too finely divided to count exactly")
    }
  }

  io.with_stdout(add => add(output)) catch e {
    return io.report(3, "concordance: the output is incomplete: {e}")
  }

  0
}
