// Splits one line of a trick into words, and reads them in order.
import scan

// Something that's wrong with a line, in words for the magician.
pub data Mistake { message: Text }

const separators = ascii_set(" \t,")
const word_ends = ascii_set(" \t,#\"")

// What comes before a word or a comment. Any gap that has a comma in it is a `comma`.
type Gap = missing | blank | comma

type Word { gap: Gap, text: Str }
type Comment { gap: Gap, starts_with_digit: Bool }

pub type Words { words: List<Word>, position: Size = 0 }

// Splits a line into words, unless its punctuation looks like a slip. It's inline because a call
// for each line makes a long trick about 4% more work to read.
pub inline fn Words.new(line: Str) -> Words {
  (words, comment) = split_line(line)

  // The first of these to fail gives the reason. A lost quote also makes words touch, so quotes
  // have to come before that.
  check_line_breaks(line)
  check_quotes(words)
  check_comment(words, comment)
  check_touching(words)
  Words { words }
}

// Spaces and commas separate words, and # starts a comment. A name in quotes is one word, which
// keeps its quotes. If it isn't closed, it takes the rest of the line.
fn split_line(line: Str) -> (List<Word>, Comment?) {
  var scanner = scan.new(line), words = List<Word>()
  loop {
    gap = gap_of(scanner.eat_while(separators))
    if scanner.is_at_end() { return (words, none) }
    if scanner.eat("#") {
      return (words, Comment { gap, starts_with_digit: scanner.peek() is some('0'..='9') })
    }

    start = scanner.offset()
    if scanner.eat("\"") {
      _ = scanner.eat_until('"')
      _ = scanner.eat("\"")
    } else {
      _ = scanner.eat_until_one_of(word_ends)
    }

    words.push(Word { gap, text: scanner.text_since(start) })
  }
}

fn gap_of(between: Str) -> Gap {
  if between.is_empty() {
    :missing
  } else if between.bytes.any(byte => byte == ',') {
    :comma
  } else {
    :blank
  }
}

fn check_line_breaks(line: Str) {
  if line.trim().chars.any(is_unusual_line_break) {
    fail Mistake {
      message: "there's an unusual line break inside this line: end each line with LF or CR LF",
    }
  }
}

// Only some editors start a new line at these, so what follows one could be a move or more of a
// comment.
fn is_unusual_line_break(char: Char) -> Bool {
  char is '\r' | '\u{b}' | '\u{c}' | '\u{85}' | '\u{2028}' | '\u{2029}'
}

// Only the last word can have a quote that isn't closed.
fn check_quotes(words: [Word]) {
  if words.last()?.text.strip_prefix("\"") is some(rest) and not rest.ends_with("\"") {
    fail Mistake { message: "a quote isn't closed" }
  }
}

// After a word, a # could be meant as part of a name, as in `hand#1` or `hand #1`.
fn check_comment(words: [Word], comment: Comment?) {
  Comment { gap, starts_with_digit } = comment else return
  last = words.last() else return
  if gap == :missing or starts_with_digit {
    fail Mistake {
      message: "the `#` after `{last.text}` would hide the rest of the line: "
        + "leave it out, as in `hand1`, or put a space on each side of it to start a comment",
    }
  }
}

// Two words can touch only if one is a name in quotes.
fn check_touching(words: [Word]) {
  for index in 1..words.size {
    if words[index].gap == :missing {
      fail Mistake {
        message: "`{words[index - 1].text}` touches `{words[index].text}`: "
          + "put a space between them, or if they're one name, leave out the quotes inside it",
      }
    }
  }
}

pub fn Words.peek(self) -> Str? { @words.get(@position)?.text }

pub fn Words.skip(edit self) { @position += 1 }

// Returns whether the keyword comes next, in either case.
pub fn Words.is_at(self, keyword: Str) -> Bool {
  @peek() is some(word) and word.equals_no_case_ascii(keyword)
}

// Reads the keyword if it comes next, and returns whether it did.
pub fn Words.accept(edit self, keyword: Str) -> Bool {
  is_next = @is_at(keyword)
  if is_next { @skip() }
  is_next
}

pub fn Words.keyword(edit self, keyword: Str) {
  if not @accept(keyword) { fail @expected("`{keyword}`") }
}

pub fn Words.is_at_number(self) -> Bool {
  @peek() is some(word) and word.bytes.all(byte => byte.is_digit())
}

// Reads a whole number. `what` describes it, in case something else comes next.
pub fn Words.number(edit self, what: Str) -> Size {
  if not @is_at_number() { fail @expected(what) }
  word = @words[@position].text
  number = word.to_int() else fail too_large(word)
  size = Size.of(number) else fail too_large(word)
  @skip()
  size
}

fn too_large(digits: Str) -> Mistake { Mistake { message: "{digits} is too large a number" } }

// Looks at the list that comes next, which ends at the first word that isn't an item. If it has
// commas between only some of its items, returns the first two neighbors that have none.
pub fn Words.find_missing_comma(self, is_item: fn(Str) -> Bool) -> (Str, Str)? {
  // Most lines have no comma at all, which is quicker to see than where the list ends.
  if not @words.any(word => word.gap == :comma) { return none }

  var has_comma = false, without_comma: (Str, Str)? = none
  for index in @position..@words.size {
    word = @words[index]
    if not is_item(word.text) { break }
    if index == @position { continue }
    if word.gap == :comma {
      has_comma = true
    } else if without_comma is none {
      without_comma = (@words[index - 1].text, word.text)
    }
  }

  if has_comma { without_comma } else { none }
}

pub fn Words.end(self) {
  if @peek() is not none { fail @expected("the end of the line") }
}

// Describes the mistake of having something other than `what` next.
pub fn Words.expected(self, what: Str) -> Mistake {
  found = if @peek() is some(word) { "found `{word}`" } else { "the line ends" }
  Mistake { message: "expected {what}, but {found}" }
}
