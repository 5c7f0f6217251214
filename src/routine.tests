import ./moves { Group }

test "a card is traced back through the moves, last move first" {
  var routine = Routine.new(5)
  routine.add(Move { packet: deck, action: :cut(2) })                              // 3 4 5 1 2
  routine.add(Move { packet: deck, action: :turn(Group { above: 0, count: 2 }) })  // 4* 3* 5 1 2
  expect routine.trace_back(Placement { packet: deck, depth: 0, facing: :up })
    == Placement { packet: deck, depth: 3, facing: :down }
  expect routine.trace_back(Placement { packet: deck, depth: 4, facing: :up })
    == Placement { packet: deck, depth: 1, facing: :up }
}

test "a move that's refused isn't added" {
  var routine = Routine.new(5)
  expect routine.add(Move { packet: deck, action: :cut(6) }) fails :too_few_cards
  expect routine.steps.is_empty()
}
