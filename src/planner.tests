import ./moves { Facing, Move, Placement, deck }

fn demand(card: Str, depth: Size, facing: Facing) -> Demand {
  Demand { card, placement: Placement { packet: deck, depth, facing } }
}

test "the plan lists the revealed cards in their starting order" {
  var routine = Routine.new(5)
  routine.add(Move { packet: deck, action: :cut(4) })
  var reveals = Reveals.new()
  reveals.add(demand("AS", 0, :up))
  reveals.add(demand("KH", 1, :down))
  expect plan(routine, reveals) == [demand("KH", 0, :down), demand("AS", 4, :up)]
}
