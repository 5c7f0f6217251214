import ./helpers { demand }
import ./moves { Move }
import ./packets { deck }

test "the stack has the revealed cards in their starting order" {
  var routine = Routine.new(5)
  routine.add(Move { packet: deck, action: :cut(4) })
  var reveals = Reveals.new(5)
  reveals.add(routine, demand("AS", 0, :up), line: 3)
  reveals.add(routine, demand("KH", 1, :down), line: 4)
  expect reveals.stack.in_order() == [demand("KH", 0, :down), demand("AS", 4, :up)]
}
