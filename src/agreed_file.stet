// Reads the file of places that the players have agreed on, for two of their parts.
import unicode
import ./agreed { Agreed, Clash, Statements }
import ./excerpts { Excerpt }
import ./fraction { Count }
import ./mistake { Mistake }
import ./places
import ./timeline { Span, Timeline }
import ./words { Words }

// It has the lines as far as the first that can't be read. The `mistake` in that one has to wait,
// since an earlier line may turn out to be at fault too.
pub type AgreedFile { lines: List<Line>, mistake: Mistake? }

// A part that lacks the other's music has no excerpt.
data Line { number: Int, first: Excerpt?, second: Excerpt? }

pub fn AgreedFile.empty() -> AgreedFile { AgreedFile { lines: [], mistake: none } }

// Which of a line's `count` entries are for the two parts.
data Columns { first: Size, second: Size, count: Size }

pub fn parse(text: Str, first_name: Str, second_name: Str) -> AgreedFile {
  var heading: Columns? = none, lines = List<Line>()
  for index, whole_line in text.lines() {
    number = index + 1
    content = unicode.trim(whole_line.cut('#').0)
    if content.is_empty() { continue }
    if heading is some(columns) {
      line = parse_line(content, number, columns) catch mistake {
        return AgreedFile { lines, mistake }
      }

      lines.push(line else continue)
    } else {
      heading = parse_heading(whole_line, number, first_name, second_name)
    }
  }

  if heading is none { fail bad_heading(1) }
  AgreedFile { lines, mistake: none }
}

fn parse_heading(text: Str, line: Int, first_name: Str, second_name: Str) -> Columns {
  var words = Words(text) catch _ { fail bad_heading(line) }
  var names = List<Text>()
  loop {
    name = words.next() else fail bad_heading(line)
    if not name.is_quoted or name.text.is_empty() { fail bad_heading(line) }
    if names.has(name.text) {
      fail Mistake { line, message: "\"{name.text}\" is named twice" }
    }

    names.push(name.text)
    if words.next_if(word => word == "=") is none { break }
  }

  if words.next() is not none or names.size < 2 { fail bad_heading(line) }
  Columns {
    first: column_of(first_name, names, line),
    second: column_of(second_name, names, line),
    count: names.size,
  }
}

fn column_of(part_name: Str, names: [Text], line: Int) -> Size {
  names.find_where(name => name == part_name)
    else fail Mistake { line, message: "the first line doesn't name \"{part_name}\"" }
}

fn bad_heading(line: Int) -> Mistake {
  Mistake { line, message: `the first line names two or more parts, as in "Violin" = "Cello"` }
}

// Returns none for a line that's unsure about either part.
fn parse_line(content: Str, number: Int, columns: Columns) -> Line? {
  entries = content.split('=').map(entry => unicode.trim(entry))
  if entries.size != columns.count {
    fail Mistake {
      line: number,
      message: "expected {columns.count} entries, but found {entries.size}",
    }
  }

  (ours, theirs) = (entries[columns.first], entries[columns.second])
  if ours == "?" or theirs == "?" { return none }
  Line { number, first: parse_entry(ours, number), second: parse_entry(theirs, number) }
}

fn parse_entry(entry: Str, line: Int) -> Excerpt? {
  if entry == "none" { return none }
  excerpt = excerpts.parse(entry) else fail excerpts.malformed(entry, line)
  excerpt
}

// Returns the numbers that have to divide the ticks in a beat, for its places to be measured.
pub fn AgreedFile.divisors(self) -> List<Count> {
  @lines.flat_map(
    line => (line.first?.place.divisors() else []) + (line.second?.place.divisors() else [])
  )
}

// Finds its places in the two parts, or else fails at the first line that's at fault.
pub fn AgreedFile.measure(self, first: Timeline, second: Timeline) -> Agreed {
  var said = List<Statements>(), mistake: Mistake? = @mistake
  for line in @lines {
    said.push(line.measure(first, second) catch Mistake(found) {
      mistake = found
      break
    })
  }

  combined = agreed.combine(said) catch clash { fail @clash_mistake(clash) }
  if mistake is some(found) { fail found }
  combined
}

fn AgreedFile.clash_mistake(self, clash: Clash) -> Mistake {
  Mistake {
    line: @lines[clash.later].number,
    message: "this contradicts line {@lines[clash.earlier].number}: {clash.contradiction.text}",
  }
}

fn Line.measure(self, first: Timeline, second: Timeline) -> Statements {
  ours: List<Span> = @first?.spans(first, @number) else []
  theirs: List<Span> = @second?.spans(second, @number) else []
  if @first is none or @second is none {
    return Statements { only_first: ours, only_second: theirs }
  }

  (our_size, their_size) = (ours.sum(span => span.size()), theirs.sum(span => span.size()))
  if our_size != their_size {
    lengths = "{places.beats_in_words(first, our_size)} in {first.name}, and "
      + "{places.beats_in_words(second, their_size)} in {second.name}"
    fail Mistake { line: @number, message: "the places differ in length: {lengths}" }
  }

  Statements { same: agreed.beat_for_beat(ours, theirs) }
}
