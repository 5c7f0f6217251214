// Writes what the hands do as lines of a trick, in each of the ways that README.md allows.
import ./mat { Amount, Gesture, Mat, Pile, Side, Span }
import ./showing { Name, Reveal }

// What may stand between two words.
pub table Separator | written: Str {
  space             | " "
  tab               | "\t"
  wide              | " \t "
  comma             | ", "
  bare_comma        | ","
  late_comma        | " ,"
  two_commas        | "\t,, "
}

// The choices that shouldn't change what a line means.
pub data Style {
  names_deck: Bool = false,
  is_short: Bool = false,  // `out`, `in`, and T for 10
  is_leader_first: Bool = false,
  is_upper_case: Bool = false,
  separator: Separator = :space,
  has_comment: Bool = false,
}

pub fn Style.piles_line(self, piles: [Pile]) -> Text { @line("piles {names(piles)}") }

// Returns the line for a gesture that's about to be done on the mat.
pub fn Style.move_line(self, gesture: Gesture, mat: Mat) -> Text {
  @line(match gesture {
    :cut(pile, count) => "cut {count.among(mat.size(pile))} {@naming("of", pile)}"
    :turn(pile, :whole) => "turn over {@naming("", pile)}"
    :turn(pile, span) => "turn over {span_words(span, mat.size(pile))} {@naming("of", pile)}"
    :shuffle(pile, larger, leader) => "shuffle {@naming("", pile)} {@halves(larger, leader)}"
    :deal(pile, count, piles, is_turning) => {
      turning = if is_turning { "turning each" } else { "" }
      "deal {@cards_taken(count, pile, mat)} into {names(piles)} {turning}"
    }
    :lift(pile, count, onto) => "lift {@cards_taken(count, pile, mat)} onto {onto}"
    :gather(piles, onto) => "gather {names(piles)} {@naming("onto", onto)}"
  })
}

pub fn Style.reveal_line(self, shown: Reveal, mat: Mat) -> Text {
  @line(match shown {
    :rest(pile, is_up) => "reveal the rest {@naming("of", pile)} {facing(is_up)}"
    :row(pile, cards, is_up, place) => {
      position = match place {
        :unstated => ""
        :top => "at top"
        :bottom => "at bottom"
        :at(amount) => "at {amount.among(mat.size(pile))}"
      }

      row = cards.map(name => @card(name)).join(" ")
      "reveal {row} {facing(is_up)} {position} {@naming("of", pile)}"
    }
  })
}

pub fn facing(is_up: Bool) -> Text {
  if is_up { "face up" } else { "face down" }
}

fn Style.card(self, name: Name) -> Text {
  match name {
    :any_card => "any"
    :playing(10, suit) if @is_short => "t{suit}"
    :playing(_, _) => name.printed().lower_ascii()
    :quoted(_) => name.printed()
  }
}

fn Style.line(self, plain: Str) -> Text {
  words = plain.words().map(word => {
    if @is_upper_case and not word.starts_with("\"") { word.upper_ascii() } else { copy word }
  })

  words.join(@separator.written) + if @has_comment { " # of a, \"cut 1" } else { "" }
}

fn Style.naming(self, preposition: Str, pile: Pile) -> Text {
  if pile == :deck and not @names_deck { "" } else { "{preposition} {pile}" }
}

fn Style.cards_taken(self, count: Amount?, pile: Pile, mat: Mat) -> Text {
  how_many = if count is some(amount) { "{amount.among(mat.size(pile))}" } else { "all" }
  "{how_many} {@naming("from", pile)}"
}

fn Style.halves(self, larger: Side?, leader: Side) -> Text {
  size = if larger is some(side) { "{side} larger" } else { "" }
  lead = if not @is_short { "{leader} leads" } else if leader == :top { "out" } else { "in" }
  if @is_leader_first { "{lead} {size}" } else { "{size} {lead}" }
}

fn span_words(span: Span, size: Int) -> Text {
  match span {
    :whole => ""
    :top(count) => "top {count.among(size)}"
    :bottom(count) => "bottom {count.among(size)}"
    :one(position) => "{position.among(size)}"
    :between(first, last) => "{first.among(size)} to {last.among(size)}"
  }
}

fn names(piles: [Pile]) -> Text { piles.map(pile => pile.name).join(" ") }
