// A comment is the only text that the program passes over, so it's the only place where a line that
// the magician can see could be lost.
import unicode
import ./helpers { expect_refused_at, printed_deck }

const lines: List<Text> = ["", "deck 6", "cut 1", "", "reveal AS face up", ""]

// Whether an editor may start a new line at this character, judging by Unicode's own tables.
fn may_start_a_line(char: Char) -> Bool {
  char.is_space() and char != '\t' and unicode.category(char) != :space_separator
}

// The comment either changes nothing, or could be shown as several lines and is refused by name.
fn expect_nothing_hidden(index: Int, comment: Str, line_end: Str) {
  var commented = copy lines
  commented[index].add(" # {comment} cut 2")
  text = commented.join(line_end)
  if comment.chars.any(may_start_a_line) {
    expect_refused_at(index + 1, text)
  } else {
    expect printed_deck(text) == printed_deck(lines.join("\n"))
  }
}

test "no character lets a comment hide a line" {
  set_time_limit(120s)
  for code in 0..=0x10ffff {
    if Char.of(u32(code)) is some(char) and char != '\n' {
      expect_nothing_hidden(2, "{char}", "\n")
    }
  }
}

type Space = Int where it is 0x09 | 0x0b..=0x0d | 0x20 | 0x85 | 0xa0 | 0x2028 | 0x2029

test "no comment hides a line, wherever it is" (before: Text, space: Space, after: Text) {
  comment = "{before}{Char.of(u32(space)) else panic("a space is a character")}{after}"
  expect_nothing_hidden(each(0..lines.size), comment.replace("\n", ""), each("\n", "\r\n"))
}

// Each of these sets a comment apart from the words before it, whatever the comment says.
const clear_openings: List<Text> = [" # ", "\t#\t", ",# ", " #,", " ##", " #/", " #:", " #a", " #²"]

test "a comment changes nothing if it's set apart, or is alone on its line" (drawn: Text) {
  comment =
    drawn.char_list().filter(char => not may_start_a_line(char)).map(char => "{char}").join("")
  deck = printed_deck(lines.join("\n"))
  var openings = clear_openings + ["#", "# ", "#a", "#1", ",#1", "\t#1"]
  for digit in 0..=9 { openings.push(" #{digit}") }

  index = each(0..lines.size)
  for opening in openings {
    var commented = copy lines
    commented[index].add(opening + comment)
    text = commented.join("\n")
    if clear_openings.has(opening) or lines[index].is_empty() {
      expect printed_deck(text) == deck
    } else {
      expect_refused_at(index + 1, text)
    }
  }
}
