import ./packets { deck }

// Lists where each card of a packet came from, top first, given that the deck had `size` cards.
// "3" is the deck's third card, and "3*" is that card turned over.
fn origins(action: Action, size: Size, packet: Packet, size_after: Size) -> Text {
  move = Move { packet: deck, action }
  List
    .filled_by(size_after, depth => {
      before = move.undo(size, Placement { packet, depth, facing: :down })
      if before.facing == :up { "{before.depth + 1}*" } else { "{before.depth + 1}" }
    })
    .join(" ")
}

fn order(action: Action, size: Size) -> Text { origins(action, size, deck, size) }

fn refusal_of(action: Action, size: Size) -> Refusal? {
  Move { packet: deck, action }.refusal(size)
}

test "a cut moves cards from the top to the bottom" {
  expect order(:cut(2), 5) == "3 4 5 1 2"
  expect order(:cut(each(0, 5)), 5) == "1 2 3 4 5"
}

test "turning a group over reverses it and flips every face" {
  expect order(:turn(Group { above: 0, count: 3 }), 3) == "3* 2* 1*"
  expect order(:turn(Group { above: 1, count: 3 }), 6) == "1 4* 3* 2* 5 6"
}

test "a move leaves the other packets alone" {
  expect origins(:turn(Group { above: 0, count: 3 }), 3, 1, 2) == "1 2"
}

test "a move can use all of a packet's cards, and no more" {
  expect refusal_of(:cut(5), 5) is none
  expect refusal_of(:cut(6), 5) == :too_few_cards
  expect refusal_of(:turn(Group { above: 2, count: 3 }), 5) is none
  expect refusal_of(:turn(Group { above: 2, count: 4 }), 5) == :too_few_cards
}

fn shuffle(larger: Half?, leader: Half) -> Action { :shuffle(Shuffle { larger, leader }) }

test "a perfect shuffle interleaves the halves, starting with the leader" {
  expect order(shuffle(none, :top), 6) == "1 4 2 5 3 6"
  expect order(shuffle(none, :bottom), 6) == "4 1 5 2 6 3"
  expect order(shuffle(:top, :top), 5) == "1 4 2 5 3"
  expect order(shuffle(:bottom, :bottom), 5) == "3 1 4 2 5"
  expect order(shuffle(:bottom, :bottom), 1) == "1"
}

test "an impossible shuffle is refused" {
  expect refusal_of(shuffle(:top, :bottom), 5) == :smaller_half_leads
  expect refusal_of(shuffle(:bottom, :top), 5) == :smaller_half_leads
  expect refusal_of(shuffle(none, each(Half.all)), 5) == :halves_are_unequal
  expect refusal_of(shuffle(each(Half.all), each(Half.all)), 6) == :halves_are_equal
}

fn deal(count: Size, piles: [Packet], is_turning: Bool = false) -> Action {
  :deal(Deal { count, piles, is_turning })
}

test "a deal goes round the piles, and reverses the cards in each" {
  expect origins(deal(7, [1, 2, 3]), 9, 1, 3) == "7 4 1"
  expect origins(deal(7, [1, 2, 3]), 9, 2, 2) == "5 2"
  expect origins(deal(7, [1, 2, 3]), 9, 3, 2) == "6 3"
  expect origins(deal(7, [1, 2, 3]), 9, deck, 2) == "8 9"
  expect origins(deal(3, [1], is_turning: true), 9, 1, 3) == "3* 2* 1*"
}

test "a deal needs enough cards, and piles that are all different" {
  expect refusal_of(deal(5, [1, 2]), 5) is none
  expect refusal_of(deal(6, [1, 2]), 5) == :too_few_cards
  expect refusal_of(deal(5, []), 5) == :no_piles
  expect refusal_of(deal(5, [1, deck]), 5) == :onto_itself
  expect refusal_of(deal(5, [1, 2, 1]), 5) == :repeated_pile
}

test "a lifted block keeps its order" {
  lift = Action.lift(Transfer { onto: 1, count: 3 })
  expect origins(lift, 5, 1, 3) == "1 2 3"
  expect origins(lift, 5, deck, 2) == "4 5"
  expect refusal_of(lift, 2) == :too_few_cards
  expect refusal_of(:lift(Transfer { onto: deck, count: 1 }), 5) == :onto_itself
}
