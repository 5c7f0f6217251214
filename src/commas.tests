// Checks that a list of piles never has more piles than its commas show, and that commas mean
// nothing anywhere else.
import ./helpers { expect_refused_at, printed_deck }
import ./rehearsal_model/spelling { Separator }

type WordCount = Int where 1 <= it <= 3
type WordCounts = List<WordCount> where 2 <= it.size <= 5

// The trick that's meant has hyphens in its names. One line has spaces in their place.
test "piles between commas are read as they're meant, or refused" (word_counts: WordCounts) {
  names = List.filled_by(word_counts.size, pile => {
    List.filled_by(word_counts[pile], word => "p{pile}w{word}").join("-")
  })

  list = names.join(each(Separator.all.filter(each => each.written.has(','))).written)
  var meant: List<Text> = ["deck 9", "deal 8 into {list}", "gather {list}", "reveal AS KH face up"]
  if each(false, true) { meant.insert(1, "piles {list}") }
  expect printed_deck(meant.join("\n")) succeeds

  for index, line in meant {
    if not line.has('-') { continue }
    var written = copy meant
    written[index] = line.replace("-", " ")
    expect_refused_at(index + 1, written.join("\n"))
  }
}

// A + marks a pile that follows another in a list.
const marked_trick: List<Text> = [
  "deck 21",
  "piles A +B +C +D +E",
  "cut 4",
  "turn over 2 to 5",
  "shuffle top larger top leads",
  "deal 12 into A +B +C turning each",
  "lift all from A onto D",
  "deal 3 from D into A +deck +E",
  "gather B +deck +D +A onto C",
  "deal 4 from C into A +B",
  "gather E +B +A",
  "reveal AS any \"joker\" KH face up at 2 of C",
  "reveal the rest face down",
]

test "commas change nothing, unless they part only some of a list's piles" (gaps: [Separator; 11]) {
  plain = marked_trick.map(line => line.replace("+", ""))
  deck = printed_deck(plain.join("\n"))

  for index, line in marked_trick {
    var written = copy plain, commas_in_list = Set<Bool>()
    written[index].clear()
    for at, word in line.words().list() {
      written[index].add("{gaps[at].written}{word.trim_prefix("+")}")
      if word.starts_with("+") { commas_in_list.add(gaps[at].written.has(',')) }
    }

    written[index].add(gaps[10].written)
    if commas_in_list.size == 2 {
      expect_refused_at(index + 1, written.join("\n"))
    } else {
      expect printed_deck(written.join("\n")) == deck
    }
  }
}
