// Checks comments, and the rule on where a # may start one. A comment is the only text that the
// program passes over, so it's the only place where a line that the magician can see could be lost.
import unicode
import server/scenarios { CommandResult, run_command }
import ./helpers { expect_refused_at, outcome, printed_deck }
import ./main { expect_refused, with_tool }
import ./pile_names { lines_with_a_pile }

const lines: List<Text> = ["", "deck 6", "cut 1", "", "reveal AS face up", ""]

// Whether an editor may start a new line at this character, judging by Unicode's own tables.
fn may_start_a_line(char: Char) -> Bool {
  char.is_space() and char != '\t' and unicode.category(char) != :space_separator
}

// The comment either changes nothing, or could be shown as several lines and is refused by name.
fn expect_nothing_hidden(index: Int, comment: Str, line_end: Str) {
  var commented = copy lines
  commented[index].add(" # {comment} cut 2")
  text = commented.join(line_end)
  if comment.chars.any(may_start_a_line) {
    expect_refused_at(index + 1, text)
  } else {
    expect printed_deck(text) == printed_deck(lines.join("\n"))
  }
}

// Line breaks inside a comment

test "no character lets a comment hide a line" {
  set_time_limit(120s)
  for code in 0..=0x10ffff {
    if Char.of(u32(code)) is some(char) and char != '\n' {
      expect_nothing_hidden(2, "{char}", "\n")
    }
  }
}

type Space = Int where it is 0x09 | 0x0b..=0x0d | 0x20 | 0x85 | 0xa0 | 0x2028 | 0x2029

test "no comment hides a line, wherever it is" (before: Text, space: Space, after: Text) {
  comment = "{before}{Char.of(u32(space)) else panic("a space is a character")}{after}"
  expect_nothing_hidden(each(0..lines.size), comment.replace("\n", ""), each("\n", "\r\n"))
}

// Where a # may start a comment

test "a # after a word can't touch it, or have a digit straight after it" {
  cut = each("cut 5 #note", "cut 5,# note", "cut 5 # 1st cut", "cut 5 #")
  expect outcome("deck 9; {cut}; reveal AS face up") == "6 AS up"
  last = each("5", "2C", `"joker #2"`)
  expect outcome("a {last}{each("#", "# the end", " #1", ",#0")}")
    .starts_with("1: the `#` after `{last}` would hide")
}

// Each of these sets a comment apart from the words before it, whatever the comment says.
const clear_openings: List<Text> = [" # ", "\t#\t", ",# ", " #,", " ##", " #/", " #:", " #a", " #²"]

test "a comment changes nothing if it's set apart, or is alone on its line" (drawn: Text) {
  comment =
    drawn.char_list().filter(char => not may_start_a_line(char)).map(char => "{char}").join("")
  deck = printed_deck(lines.join("\n"))
  var openings = clear_openings + ["#", "# ", "#a", "#1", ",#1", "\t#1"]
  for digit in 0..=9 { openings.push(" #{digit}") }

  index = each(0..lines.size)
  for opening in openings {
    var commented = copy lines
    commented[index].add(opening + comment)
    text = commented.join("\n")
    if clear_openings.has(opening) or lines[index].is_empty() {
      expect printed_deck(text) == deck
    } else {
      expect_refused_at(index + 1, text)
    }
  }
}

// There's a pile `hand`, so a line that's cut short at its # could pass for a whole one.
test "a numbered pile is never taken for the pile without its number" (number: u16) {
  name = "hand{each("#", " #", "\t#", ", #", "# ", "#no")}{number}"
  earlier_lines = "deck 8\n{each("", "piles A hand\n")}lift 2 onto hand\n"
  expect_refused_at(2, "deck 8\npiles A {name}")
  for line in lines_with_a_pile {
    expect_refused_at(earlier_lines.lines().size + 1, earlier_lines + line.replace("@", name))
  }
}

test "numbering a pile with # doesn't lose the rest of the line" with scenarios {
  reason = "the `#` after `hand` would hide the rest of the line: "
    + "leave it out, as in `hand1`, or put a space on each side of it to start a comment"
  with_tool(() => {
    touching = "deck 8\npiles hand#1 hand#2\ndeal 4 into hand#1 hand#2\n"
    expect_refused(touching + "reveal AS face up of hand#1\n", 2, reason)
    spaced = "deck 8\n#1 opener\ndeal 4 into hand #1 hand #2\n"
    expect_refused(spaced + "reveal AS face up of hand #1\n", 3, reason)
  })
}

test "a # still starts a comment, or is part of a name in quotes" with scenarios {
  input = """
      #1 opener
    deck 6 #six cards
    cut 1 # 1st cut, for hand#1 and "a"b
    cut 1,# again
    reveal "card#1","card #2"\tKH face up

    """
  with_tool(() => {
    expect run_command("-", input: input) == CommandResult {
      stdout: """
        Starting order, from the top of the deck:
          1-2  free (2 cards)
            3  "card#1" face up
            4  "card #2" face up
            5  KH face up
            6  free

        """,
    }
  })
}
