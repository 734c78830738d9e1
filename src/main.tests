// These tests run the real main on a simulated machine.
import server/scenarios { CommandResult, run_command, start_command, write_file }

const violin: Str = embed "../examples/violin.part"

fn with_tool(scene: fn()) {
  scenarios.run(main, autostart: false, files: [("violin", violin)], scene)
}

fn refused(message: Str) -> CommandResult {
  CommandResult { exit_code: 2, stderr: "concordance: {message}\n" }
}

test "unfold prints a part in playing order" with scenarios {
  expected = """
    Violin           Meter  Beats  Remarks
    0 beat 3         3/4        1  Allegretto
    1-8a (1st time)  3/4       24
    1-7 (2nd time)   3/4       21
    8b (2nd time)    3/4        3
    9-20             3/4       36
    21-24            2/4        8  Adagio
    25-30            3/4       18  Tempo I; 6-bar rest
    31-40            3/4       30
    In all                    141

    """
  with_tool(() => {
    expect run_command("unfold violin") == CommandResult { stdout: expected }
  })
}

test "input that can't be used is refused, with where and why" with scenarios {
  with_tool(() => {
    write_file("open", "time 3/4\n|: bars 8\n")
    write_file("fine", "time 1/999983 bar 1/999979 bar 1/999961 bar 1/999959")
    write_file("long", "time 1000000/1 bar 1/999983 bar 1/999979")
    expect run_command("unfold x") == refused("x: no such file or folder")
    expect run_command("unfold open") == refused("open:2: this '|:' has no ':|'")
    for file in ["fine", "long"] {
      expect run_command("unfold {file}")
        == refused("the bars are too long or too finely divided to count exactly")
    }

    expect run_command("").exit_code == 2
    expect run_command("--help").stdout.contains("usage")
  })
}

test "a reader that goes away ends the tool with 141" with scenarios {
  with_tool(() => {
    process = start_command("unfold violin")
    process.close_output()
    expect process.wait_for_exit(1m) == 141
  })
}

test "compare calls two parts with one name by their files" with scenarios {
  with_tool(() => {
    write_file("other", violin)
    lines = run_command("compare violin other --every-bar").stdout
      .lines()
      .map(line => line.words().list().join(" "))
    expect lines[..3] == [
      "violin other Beats Remarks",
      "0 beat 3 0 beat 3 1 Allegretto",
      "1 (1st time) 1 (1st time) 3",
    ]
  })
}

test "notes exits with 1 if it flags one, and refuses a list with a wrong place" with scenarios {
  with_tool(() => {
    write_file("short", "time 3/4 \"Tempo I\" bars 16")
    write_file("list", "31: fine\n99: no such bar\n")
    converted = run_command("notes violin short -", input: "31 beat 1+1/7: a")
    expect converted.exit_code == 0 and converted.stdout.contains("  7 beat 1+1/7  a\n")
    expect run_command("notes violin short -", input: "22: a").exit_code == 1
    expect run_command("notes violin short list") == refused("list:2: Violin has no bar 99")
    expect run_command("notes violin short -", input: [255]) == refused("-: it isn't UTF-8")
    expect run_command("notes violin short x") == refused("x: no such file or folder")
  })
}

test "a damaged part or note is refused or understood, and never crashes" (
  position: u16,
  new_byte: u8?,
  is_part_damaged: Bool,
) with scenarios {
  list = "3-4 (2nd time): a\n8b beat 2+1/2: b\n"
  var damaged = copy (if is_part_damaged { violin } else { list }).bytes
  index = Int(position) % damaged.size
  if new_byte is some(byte) { damaged[index] = byte } else { damaged.truncate(index) }
  with_tool(() => {
    write_file("list", list)
    write_file("damaged", damaged)
    result = run_command(
      if is_part_damaged { "notes damaged violin list" } else { "notes violin violin damaged" }
    )
    expect result.exit_code <= 2 and result.stdout.is_empty() == (result.exit_code == 2)
  })
}

const readme: Str = embed "../README.md"
const cello: Str = embed "../examples/cello.part"
const rehearsal: Str = embed "../examples/rehearsal.notes"

test "the examples print what README.md shows" with scenarios {
  with_tool(() => {
    write_file("cello", cello)
    write_file("rehearsal", rehearsal)
    for (command, exit_code) in [("compare violin cello", 0), ("notes violin cello rehearsal", 1)] {
      result = run_command(command)
      indented =
        result.stdout.lines().map(line => if line.is_empty() { "\n" } else { "    {line}\n" })
      expect result.exit_code == exit_code
        and indented.size > 5
        and readme.contains(indented.join(""))
    }
  })
}
