// Splits one line of a trick into words, and reads them in order.
import scan

// Something that's wrong with a line, in words for the magician.
pub data Mistake { message: Text }

const separators = ascii_set(" \t,")
const word_ends = ascii_set(" \t,#\"")

pub type Words { words: List<Str>, position: Size = 0 }

// Spaces and commas separate words, and # starts a comment. A name in quotes is one word, which
// keeps its quotes.
pub fn Words.new(line: Str) -> Words {
  if line.trim().chars.any(is_unusual_line_break) {
    fail Mistake {
      message: "there's an unusual line break inside this line: end each line with LF or CR LF",
    }
  }

  var scanner = scan.new(line), words = List<Str>()
  loop {
    scanner.skip_while(separators)
    if scanner.is_at_end() or scanner.eat("#") { return Words { words } }
    start = scanner.offset()
    if scanner.eat("\"") {
      _ = scanner.eat_until('"')
      if not scanner.eat("\"") { fail Mistake { message: "a quote isn't closed" } }
    } else {
      _ = scanner.eat_until_one_of(word_ends)
    }

    words.push(scanner.text_since(start))
  }
}

// Only some editors start a new line at these, so what follows one could be a move or more of a
// comment.
fn is_unusual_line_break(char: Char) -> Bool {
  char is '\r' | '\u{b}' | '\u{c}' | '\u{85}' | '\u{2028}' | '\u{2029}'
}

pub fn Words.peek(self) -> Str? { @words.get(@position) }

pub fn Words.skip(edit self) { @position += 1 }

// Returns whether the keyword comes next, in either case.
pub fn Words.is_at(self, keyword: Str) -> Bool {
  @peek() is some(word) and word.equals_no_case_ascii(keyword)
}

// Reads the keyword if it comes next, and returns whether it did.
pub fn Words.accept(edit self, keyword: Str) -> Bool {
  is_next = @is_at(keyword)
  if is_next { @skip() }
  is_next
}

pub fn Words.keyword(edit self, keyword: Str) {
  if not @accept(keyword) { fail @expected("`{keyword}`") }
}

pub fn Words.is_at_number(self) -> Bool {
  @peek() is some(word) and word.bytes.all(byte => byte.is_digit())
}

// Reads a whole number. `what` describes it, in case something else comes next.
pub fn Words.number(edit self, what: Str) -> Size {
  if not @is_at_number() { fail @expected(what) }
  word = @words[@position]
  number = word.to_int() else fail too_large(word)
  size = Size.of(number) else fail too_large(word)
  @skip()
  size
}

fn too_large(digits: Str) -> Mistake { Mistake { message: "{digits} is too large a number" } }

pub fn Words.end(self) {
  if @peek() is not none { fail @expected("the end of the line") }
}

// Describes the mistake of having something other than `what` next.
pub fn Words.expected(self, what: Str) -> Mistake {
  found = if @peek() is some(word) { "found `{word}`" } else { "the line ends" }
  Mistake { message: "expected {what}, but {found}" }
}
