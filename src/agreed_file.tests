import server/scenarios { run_command }
import ./helpers { quarter, timeline_of }
import ./main { refused, run_on, with_tool }
import ./timeline { Span }

fn bars_of(span: Span) -> Text { "{span.start / quarter + 1}-{span.end / quarter}" }

// Gives what's agreed about two parts of 20 one-beat bars, or else the line and why it's refused.
fn found(text: Str, first: Str = "A", second: Str = "B") -> Text {
  parts = (timeline_of("time 1/4 bars 20", first), timeline_of("time 1/4 bars 20", second))
  said = parse(text, first, second).measure(parts.0, parts.1) catch e {
    return match e {
      Mistake(mistake) => "{mistake.line}: {mistake.message}"
      else => "uncountable"
    }
  }

  same = said.same.map(it => "{bars_of(it.first)} = {bars_of(it.second)}")
  only_first = said.only_first.spans.map(it => "{bars_of(it)} = none")
  only_second = said.only_second.spans.map(it => "none = {bars_of(it)}")
  (same + only_first + only_second).join(", ")
}

fn found_below(lines: Str) -> Text { found("\"A\" = \"B\"\n{lines}") }

test "reads just its own two parts' entries, whichever is given first" {
  text = """
    # Tuesday

    "B" = "Viola #1 = 2" = "A"  # the whole trio
    1-2 = nonsense = 3-4  # a comment = no entry
    ? = 5 = nonsense
    99 = 5 = ?
    """
  expect found(text) == "3-4 = 1-2" and found(text, "B", "A") == "1-2 = 3-4"
  expect found(`"A"="B"`) == ""
}

test "'none' is the part that lacks the other's music, unless the line is skipped" {
  expect found_below("none = 3-4\nnone = none\n? = none\n7 = none") == "7-7 = none, none = 3-4"
  expect found_below("none = 21") == "2: B has no bar 21"
  expect found_below("1-4 = 2-5\n5 = none\nnone = 5")
    == "4: this contradicts line 2: they have some music both paired and lacking"
}

test "the first line has to name different parts, and both of ours" {
  malformed = `1: the first line names two or more parts, as in "Violin" = "Cello"`
  expect found(each("", "# nothing\n", "1 = 1", "A = B", `"A"`, `"A" "B"`, `"A" = "B`)) == malformed
  expect found(each(`"A" = "B" =`, `"A" = "B" "C"`, `"A" = "B" = ""`, `"A" == "B"`)) == malformed
  expect found("\n\"A\" = \"b\"") == `2: the first line doesn't name "B"`
  expect found(`"A" = "B" = "C" = "C"`) == `1: "C" is named twice`
}

test "a line that can't be used is refused" {
  expect found_below("? = 1 = 1") == "2: expected 2 entries, but found 3"
  expect found_below("1") == "2: expected 2 entries, but found 1"
  expect found_below("1 =").starts_with("2: '' isn't a place")
  expect found_below("1 = 21") == "2: B has no bar 21"
  expect found_below("1 = 1-2") == "2: the places differ in length: 1 beat in A, and 2 beats in B"
}

test "a contradiction names the earlier line" {
  expect found_below("1 = 1\n\n? = 3\n5-6 = 5-6\n6 = 7\n2 = 9")
    == "6: this contradicts line 5: they give some music two counterparts"
}

test "the earliest line is refused, whatever is wrong with it" {
  faults = ["5 = 1", "x = 1", "1", "21 = 1", "1 = 1-2"]
  (early, late) = (faults[each(0..5)], faults[each(0..5)])
  expect found_below("2 = 2\n{early}\n{late}") == found_below("2 = 2\n{early}")
  expect found_below("2 = 2\n{early}").starts_with("3: ")
}

test "an agreed file calls parts what the heading does, and may divide beats finely"
    with scenarios {
  parts = (`name "A" time 4/4 bars 3`, `name "A" time 4/4 bars 2`)
  with_tool(() => {
    expect run_on("compare violin cello --agreed agreed", parts, agreed: `"A" = "B"`)
      == refused(`agreed:1: the first line doesn't name "violin"`)
    agreed = "\"cello\" = \"violin\"\r1 beat 2+1/7 = 2 beat 2+1/7"
    converted = run_on("notes violin cello - --agreed agreed", parts, "2 beat 2+1/5: a", agreed)
    expect converted.exit_code == 0 and converted.stdout.contains("  1 beat 2+1/5  a\n")
  })
}

test "an agreed file is refused at the first line that contradicts another" with scenarios {
  with_tool(() => {
    repeated = ("time 4/4 |: bars 8 :| bars 20", "time 4/4 bars 32")
    agreed = "\"violin\" = \"cello\"\n5 (1st time) = 5\n6 = 14\n"
    expect run_on("notes violin cello - --agreed agreed", repeated, "5: lighter\n", agreed)
      == refused("agreed:3: the places differ in length: 8 beats in violin, and 4 beats in cello")

    parts = (
      `name "Violin" "Allegro" time 4/4 bars 100`,
      `name "Cello" "Allegro" time 4/4 bars 58 rest 6 bars 32`,
    )
    crossed = "\"Violin\" = \"Cello\"\n70 = 66\n10 = 10\n68 = 68\n90 = 86\n"
    expect run_on("compare violin cello --agreed agreed", parts, agreed: crossed)
      == refused("agreed:4: this contradicts line 2: they cross in playing order")
    expect run_command("compare violin cello --agreed x") == refused("x: no such file or folder")
  })
}
