// Splits a typed part into words. Line breaks mean nothing there, except that they end a comment.
import unicode
import ./mistake { Mistake }

pub data Word { text: Text, is_quoted: Bool, line: Int }

pub type Words { left: Deque<Word> }

const word_end = ascii_set(" \t#\"")

pub fn Words.new(text: Str) -> Words {
  var left = Deque<Word>()
  for index, whole_line in text.lines() {
    line = index + 1
    var rest = unicode.trim(whole_line)
    while not rest.is_empty() and not rest.starts_with("#") {
      if rest.strip_prefix("\"") is some(opened) {
        (quoted, some(after)) = opened.cut('"')
          else fail Mistake { line, message: "a quotation mark isn't closed" }
        left.push_back(Word { text: unicode.trim(quoted), is_quoted: true, line })
        rest = unicode.trim(after)
      } else {
        end = rest.find_in(word_end) else rest.size
        left.push_back(Word { text: rest[..end], is_quoted: false, line })
        rest = unicode.trim(rest[end..])
      }
    }
  }

  Words { left }
}

pub fn Words.next(edit self) -> Word? { @left.pop_front() }

// Takes the next word only if it's unquoted and `is_wanted` accepts it.
pub fn Words.next_if(edit self, is_wanted: fn(Str) -> Bool) -> Word? {
  word = try @left.first()
  if word.is_quoted or not is_wanted(word.text) { return none }
  @next()
}

pub fn Word.mistake(self, message: Str) -> Mistake { Mistake { line: @line, message } }
