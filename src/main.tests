// These tests run the real main on a simulated machine. They cover the command line, and the tests
// of each rule are beside its module, where they import these helpers.
import server/scenarios { CommandResult, run_command, start_command, write_file }

const violin: Str = embed "../examples/violin.part"
const cello: Str = embed "../examples/cello.part"
const rehearsal: Str = embed "../examples/rehearsal.notes"
const viola: Str = embed "../examples/viola.part"
const agreed_example: Str = embed "../examples/quartet.agreed"

pub fn with_tool(scene: fn()) {
  scenarios.run(main, autostart: false, files: [("violin", violin)], scene)
}

// Runs a command on two parts, which are in the files "violin" and "cello". There's a file called
// "agreed" too, if its text is given.
pub fn run_on(
  command: Str,
  parts: (Str, Str),
  input: Str = "",
  agreed: Str? = none,
) -> CommandResult {
  write_file("violin", parts.0)
  write_file("cello", parts.1)
  if agreed is some(text) { write_file("agreed", text) }
  run_command(command, input: input)
}

pub fn refused(message: Str) -> CommandResult {
  CommandResult { exit_code: 2, stderr: "concordance: {message}\n" }
}

test "unfold prints a part in playing order" with scenarios {
  expected = """
    Violin           Meter  Beats  Remarks
    0 beat 3         3/4        1  Allegretto
    1-8a (1st time)  3/4       24
    1-7 (2nd time)   3/4       21
    8b (2nd time)    3/4        3
    9-20             3/4       36
    21-24            2/4        8  Adagio
    25-30            3/4       18  Tempo I; 6-bar rest
    31-40            3/4       30
    In all                    141

    """
  with_tool(() => {
    expect run_command("unfold violin") == CommandResult { stdout: expected }
  })
}

test "unfold follows shared endings, a dal segno and a coda, and ends with a last landmark"
    with scenarios {
  typed = """
    name "Violin"
    "Andante" time 6/8 pickup 1/8
    segno |: bars 3 [1,2 bar :| [3 number 4 bar ]
    rest 4 to-coda
    "Minore" time 2/4 bars 4 dal-segno
    "Coda" time 6/8 bars 2 "attacca"

    """
  expected = """
    Violin           Meter   Beats  Remarks
    0 beat 6         6/8       1/2  Andante
    1-4a (1st time)  6/8        12
    1-4a (2nd time)  6/8        12
    1-3 (3rd time)   6/8         9
    4b (3rd time)    6/8         3
    5-8 (1st time)   6/8        12  4-bar rest
    9-12             2/4         8  Minore
    1-3 (4th time)   6/8         9
    4b (4th time)    6/8         3
    5-8 (2nd time)   6/8        12  4-bar rest
    13-14            6/8         6  Coda
    In all                  86+1/2  attacca

    """
  with_tool(() => {
    write_file("violin", typed)
    expect run_command("unfold violin") == CommandResult { stdout: expected }
  })
}

test "compare calls two parts with one name by their files" with scenarios {
  with_tool(() => {
    write_file("other", violin)
    lines = run_command("compare violin other --every-bar").stdout
      .lines()
      .map(line => line.words().list().join(" "))
    expect lines[..3] == [
      "violin other Beats Remarks",
      "0 beat 3 0 beat 3 1 Allegretto",
      "1 (1st time) 1 (1st time) 3",
    ]
  })
}

test "--every-bar pairs half bars with whole ones, where the parts are barred differently"
    with scenarios {
  parts = (`time 4/4 "Adagio" bars 2`, `time 2/4 "adagio." bars 4`)
  expected = """
    violin       cello  Beats  Remarks
    1 beats 1-2  1          2  Adagio; barred differently
    1 beats 3-4  2          2  barred differently
    2 beats 1-2  3          2  barred differently
    2 beats 3-4  4          2  barred differently

    No cuts found.

    """
  with_tool(() => {
    expect run_on("compare violin cello --every-bar", parts) == CommandResult { stdout: expected }
  })
}

test "a converted note says where it is in a long rest" with scenarios {
  parts = ("time 6/8 bars 20", "time 6/8 bars 4 rest 8 bars 8")
  list = """
    # Tuesday
    Bar 6 beat 5+1/2: short
    bars 6–7: lighter

    11-14: build
    5-12: wait

    """
  expected = """
    violin        cello                                  Note
    6 beat 5+1/2  6 beat 5+1/2, bar 2 of the 8-bar rest  short
    6-7           6-7, bars 2-3 of the 8-bar rest        lighter
    11-14         11-14, from bar 7 of the 8-bar rest    build
    5-12          5-12, 8-bar rest                       wait

    4 notes, 0 flagged.

    """
  with_tool(() => {
    write_file("list", list)
    expect run_on("notes violin cello list", parts) == CommandResult { stdout: expected }
  })
}

test "notes exits with 1 if it flags one, and refuses a list with a wrong place" with scenarios {
  with_tool(() => {
    write_file("short", "time 3/4 \"Tempo I\" bars 16")
    write_file("list", "31: fine\n99: no such bar\n")
    converted = run_command("notes violin short -", input: "31 beat 1+1/7: a")
    expect converted.exit_code == 0 and converted.stdout.contains("  7 beat 1+1/7  a\n")
    expect run_command("notes violin short -", input: "22: a").exit_code == 1
    expect run_command("notes violin short list") == refused("list:2: Violin has no bar 99")
    expect run_command("notes violin short -", input: [255]) == refused("-: it isn't UTF-8")
    expect run_command("notes violin short x") == refused("x: no such file or folder")
  })
}

test "input that can't be used is refused, with where and why" with scenarios {
  with_tool(() => {
    write_file("open", "time 3/4\n|: bars 8\n")
    write_file("fine", "time 1/999983 bar 1/999979 bar 1/999961 bar 1/999959")
    write_file("long", "time 1000000/1 bar 1/999983 bar 1/999979")
    expect run_command("unfold x") == refused("x: no such file or folder")
    expect run_command("unfold open") == refused("open:2: this '|:' has no ':|'")
    for file in ["fine", "long"] {
      expect run_command("unfold {file}")
        == refused("the bars are too long or too finely divided to count exactly")
    }

    write_file("odd", "time 4/4 bar 1/999983 bar 1/999979")
    expect run_command("notes odd odd -", input: "1 beat 1+1/999961: a\n1 beat 1+1/999959: b")
      == refused("the bars are too long or too finely divided to count exactly")

    expect run_command("").exit_code == 2
    expect run_command("--help").stdout.contains("usage")
  })
}

test "a da capo after both a 'to-coda' and a 'fine' is refused" with scenarios {
  with_tool(() => {
    write_file("violin", "time 3/4 bars 4 to-coda\nbars 4 fine\nbars 8 da-capo\nbars 4\n")
    expect run_command("unfold violin")
      == refused("violin:3: 'da-capo' has more than one 'fine' or 'to-coda' to stop at")
  })
}

test "a note on a number that both endings have is refused, unless its time through picks one"
    with scenarios {
  parts = ("time 3/4 |: bars 7 [1 bar :| [2 number 8 bar ] bars 4", "time 3/4 bars 20")
  with_tool(() => {
    expect run_on("notes violin cello -", parts, "8 (2nd time): lean\n8: broaden\n")
      == refused("-:2: say which bar 8 of violin: 8a or 8b")
  })
}

test "a reader that goes away ends the tool with 141" with scenarios {
  with_tool(() => {
    process = start_command("unfold violin")
    process.close_output()
    expect process.wait_for_exit(1m) == 141
  })
}

test "a list of notes whose lines end in a carriage return loses none of them" with scenarios {
  with_tool(() => {
    expect run_command("notes violin violin -", input: "9: a\r10: b\r") == CommandResult {
      stdout: "violin  violin  Note\n9       9       a\n10      10      b\n\n2 notes, 0 flagged.\n",
    }
  })
}

test "parts and notes mean the same, with any line break that an editor shows" with scenarios {
  line_break = each("\r\n", "\r", "\u{2028}", "\u{2029}")
  list = each(rehearsal, "# a mistake\n9: a\n\n99: b\n")
  with_tool(() => {
    expected = run_on("notes violin cello -", (violin, cello), list)
    retyped = "# Typed on Tuesday\n{cello}".replace("\n", line_break)
    expect run_on("notes violin cello -", (violin, retyped), list.replace("\n", line_break))
      == expected
  })
}

test "a damaged part or note is refused or understood, and never crashes" (
  position: u16,
  new_byte: u8?,
  is_part_damaged: Bool,
) with scenarios {
  list = "3-4 (2nd time): a\n8b beat 2+1/2: b\n"
  var damaged = copy (if is_part_damaged { violin } else { list }).bytes
  index = Int(position) % damaged.size
  if new_byte is some(byte) { damaged[index] = byte } else { damaged.truncate(index) }
  with_tool(() => {
    write_file("list", list)
    write_file("damaged", damaged)
    result = run_command(
      if is_part_damaged { "notes damaged violin list" } else { "notes violin violin damaged" }
    )
    expect result.exit_code <= 2 and result.stdout.is_empty() == (result.exit_code == 2)
  })
}

test "a damaged agreed file is refused or understood, and never crashes" (
  position: u16,
  new_byte: u8?,
) with scenarios {
  var damaged = copy agreed_example.bytes
  index = Int(position) % damaged.size
  if new_byte is some(byte) { damaged[index] = byte } else { damaged.truncate(index) }
  with_tool(() => {
    write_file("viola", viola)
    write_file("damaged", damaged)
    result = run_command("compare violin viola --agreed damaged")
    expect result.exit_code == if result.stdout.is_empty() { 2 } else { 0 }
    expect result.stderr.starts_with("concordance: damaged:") == (result.exit_code == 2)
  })
}
