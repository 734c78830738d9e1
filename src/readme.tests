// Checks that README.md's examples run as they're shown, and that its limits are as it says.
import server/scenarios { read_file, run_command, write_file }
import ./align { aligned }
import ./main { with_tool }

const readme: Str = embed "../README.md"
const examples = embed "../examples/"

// A command after a "$", and the rest of the indented block below it.
data Example { command: Text, output: Text }

fn shown_examples() -> List<Example> {
  readme.split_text("\n    $ ").list()[1..].map(text => {
    lines = text.lines()
    below = lines[1..]
    end = below.find_where(line => not line.is_empty() and not line.starts_with("    "))
      else below.size
    output = below[..end].map(line => line.trim_prefix("    ")).join("\n")
    Example { command: lines[0], output: "{output.trim_end()}\n" }
  })
}

test "each command in README.md prints what's shown below it" with scenarios {
  var exit_codes = List<Int>()
  with_tool(() => {
    for (name, bytes) in examples { write_file("examples/{name}", bytes) }
    for Example { command, output } in shown_examples() {
      if command.strip_prefix("cat ") is some(file) {
        expect read_file(file) == output
      } else {
        result =
          run_command(command.strip_prefix("out/concordance ") else panic("can't run {command}"))
        expect result.stdout == output and result.stderr.is_empty()
        exit_codes.push(result.exit_code)
      }
    }
  })

  expect exit_codes == [0, 1, 0, 0]
}

test "the limits that README.md gives are as it says" {
  expect aligned(
    `"Theme" bars 8 "Var. 1" bars 8 "Var. 2" |: bars 8 :| "Var. 3" |: bars 8 :|`,
    `"Theme" bars 8 "Var. 2" bars 8 "Var. 2" bars 8`,
  ) == "1-16 = 1-16 | 17 (1st time) to 32 (2nd time) ? 17-24"
  expect aligned(`"A" bars 8 "A" bars 8 |: bars 8 :| "Coda" bars 20`, `"A" |: bars 8 :| bars 16`)
    == "1-16 ! - | 17 (1st time) to 24 (2nd time) = 1 (1st time) to 8 (2nd time) | 25-44 ? 9-24"
  expect aligned(`"Trio I" bars 8`, `"Trio II" bars 8`) == "1-8 = 1-8"
  expect aligned(`"Trio" |: bars 8 :| bars 16`, "|: bars 8 :|")
    == "1 (1st time) to 8 (2nd time) = 1 (1st time) to 8 (2nd time) | 9-24 ! -"
  expect aligned(`bars 20 "Cadenza" bars 36`, `bars 40 "Cadenza" bars 14`, [
    "21-26 = none", "none = 41-44",
  ]) == "1-20 ? 1-40 | 21-26 ! - | - ! 41-44 | 27-56 ? 45-54"
}

test "a pickup that the other part just lacks keeps the repeats apart if it's named" {
  expect aligned(`|: bar bar 3/4 :| "X" pickup 1/4 bars 6`, "|: bar bar 3/4 :| bars 4")
    == "1 (1st time) to 8 ? 1 (1st time) to 6"
}

test "repeats are matched if one part just lacks an unnamed pickup beside them" {
  expect aligned("|: bar bar 3/4 :| pickup 1/4 bars 6", "|: bar bar 3/4 :| bars 4")
    == "1 (1st time) to 2 beat 3 (2nd time) = 1 (1st time) to 2 beat 3 (2nd time)"
      + " | 2 beat 4 to 8 ? 3-6"
}
