// Splits one line of a trick into words, and reads them in order.
import scan

// Something that's wrong with a line, in words for the magician.
pub data Mistake { message: Text }

const separators = ascii_set(" \t,")
const word_ends = ascii_set(" \t,#\"")

type Word { text: Str, follows_comma: Bool }
pub type Words { words: List<Word>, position: Size = 0 }

// Spaces and commas separate words, and # starts a comment. A name in quotes is one word, which
// keeps its quotes and can't touch another.
pub fn Words.new(line: Str) -> Words {
  if line.trim().chars.any(is_unusual_line_break) {
    fail Mistake {
      message: "there's an unusual line break inside this line: end each line with LF or CR LF",
    }
  }

  var scanner = scan.new(line), words = List<Word>(), touching: (Str, Str)? = none
  loop {
    gap = scanner.eat_while(separators)
    if scanner.is_at_end() { break }
    if scanner.eat("#") {
      // After a word, this could be meant as part of a name, as in `hand#1` or `hand #1`.
      is_unclear = gap.is_empty() or scanner.peek() is some('0'..='9')
      if is_unclear and words.last() is some(last) { fail unclear_comment(last.text) }
      break
    }

    start = scanner.offset()
    if scanner.eat("\"") {
      _ = scanner.eat_until('"')
      if not scanner.eat("\"") { fail Mistake { message: "a quote isn't closed" } }
    } else {
      _ = scanner.eat_until_one_of(word_ends)
    }

    text = scanner.text_since(start)
    if gap.is_empty() and touching is none and words.last() is some(last) {
      touching = (last.text, text)
    }

    words.push(Word { text, follows_comma: gap.has(',') })
  }

  // This waits until the end, since a lost quote also makes words touch, and is the better reason.
  if touching is some((first, second)) { fail touching_words(first, second) }
  Words { words }
}

fn touching_words(first: Str, second: Str) -> Mistake {
  Mistake {
    message: "`{first}` touches `{second}`: "
      + "put a space between them, or if they're one name, leave out the quotes inside it",
  }
}

fn unclear_comment(last_word: Str) -> Mistake {
  Mistake {
    message: "the `#` after `{last_word}` would hide the rest of the line: "
      + "leave it out, as in `hand1`, or put a space on each side of it to start a comment",
  }
}

// Only some editors start a new line at these, so what follows one could be a move or more of a
// comment.
fn is_unusual_line_break(char: Char) -> Bool {
  char is '\r' | '\u{b}' | '\u{c}' | '\u{85}' | '\u{2028}' | '\u{2029}'
}

pub fn Words.peek(self) -> Str? { @words.get(@position)?.text }

pub fn Words.skip(edit self) { @position += 1 }

// Returns whether the keyword comes next, in either case.
pub fn Words.is_at(self, keyword: Str) -> Bool {
  @peek() is some(word) and word.equals_no_case_ascii(keyword)
}

// Reads the keyword if it comes next, and returns whether it did.
pub fn Words.accept(edit self, keyword: Str) -> Bool {
  is_next = @is_at(keyword)
  if is_next { @skip() }
  is_next
}

pub fn Words.keyword(edit self, keyword: Str) {
  if not @accept(keyword) { fail @expected("`{keyword}`") }
}

pub fn Words.is_at_number(self) -> Bool {
  @peek() is some(word) and word.bytes.all(byte => byte.is_digit())
}

// Reads a whole number. `what` describes it, in case something else comes next.
pub fn Words.number(edit self, what: Str) -> Size {
  if not @is_at_number() { fail @expected(what) }
  word = @words[@position].text
  number = word.to_int() else fail too_large(word)
  size = Size.of(number) else fail too_large(word)
  @skip()
  size
}

fn too_large(digits: Str) -> Mistake { Mistake { message: "{digits} is too large a number" } }

// Looks at the list that comes next, which ends at the first word that isn't an item. If it has
// commas between only some of its items, returns the first two neighbors that have none.
pub fn Words.find_missing_comma(self, is_item: fn(Str) -> Bool) -> (Str, Str)? {
  // Most lines have no comma at all, which is quicker to see than where the list ends.
  if not @words.any(word => word.follows_comma) { return none }

  var has_comma = false, without_comma: (Str, Str)? = none
  for index in @position..@words.size {
    word = @words[index]
    if not is_item(word.text) { break }
    if index == @position { continue }
    if word.follows_comma {
      has_comma = true
    } else if without_comma is none {
      without_comma = (@words[index - 1].text, word.text)
    }
  }

  if has_comma { without_comma } else { none }
}

pub fn Words.end(self) {
  if @peek() is not none { fail @expected("the end of the line") }
}

// Describes the mistake of having something other than `what` next.
pub fn Words.expected(self, what: Str) -> Mistake {
  found = if @peek() is some(word) { "found `{word}`" } else { "the line ends" }
  Mistake { message: "expected {what}, but {found}" }
}
