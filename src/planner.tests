import ./moves { Facing, Move, deck }

fn demand(card: Str, depth: Size, facing: Facing) -> Demand {
  Demand { card, placement: Placement { packet: deck, depth, facing } }
}

test "the plan lists the revealed cards in their starting order" {
  var routine = Routine.new(5)
  routine.add(Move { packet: deck, action: :cut(4) })
  expect plan(routine, [demand("AS", 0, :up), demand("KH", 1, :down)])
    == [demand("KH", 0, :down), demand("AS", 4, :up)]
}
