table Filler | text: Str {
  stop       | "."
  space      | " "
  tab        | "\t"
  hard_space | "\u{a0}"
}

// One character of a name, as one player might type it.
data Typed { letter: u8, is_capital: Bool, fillers: List<Filler> }

fn Typed.plain(self) -> Char { "abpé12".char_list()[@letter % 6] }

fn Typed.text(self) -> Text {
  letter = if @is_capital { unicode.upper_char(@plain()) } else { @plain() }
  "{letter}{@fillers.map(filler => filler.text).join("")}"
}

test "two names are one landmark if just their capitals, spacing and full stops differ" (
  name: List<Typed>,
  other: List<Typed>,
) {
  (plain, other_plain) =
    (name.map(it => "{it.plain()}").join(""), other.map(it => "{it.plain()}").join(""))
  key = landmark_key(name.map(it => it.text()).join(""))
  expect key == landmark_key(plain)
  expect (key == landmark_key(other_plain)) == (plain == other_plain)
}
