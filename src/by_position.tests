import ./helpers { demand }
import ./runs { runs_of }

test "the positions between the named cards are free" {
  demands = [demand("AS", 1, :up), demand("10H", 2, :down), demand("KD", 11, :down)]
  expect listing_by_position(runs_of(52, demands)) == """
    Starting order, from the top of the deck:
          1  free
          2  AS face up
          3  10H face down
       4-11  free (8 cards)
         12  KD face down
      13-52  free (40 cards)

    """
}

test "unnamed cards share a line only if they're together and face the same way" {
  demands = [
    demand(none, 0, :up),
    demand(none, 1, :up),
    demand(none, 2, :down),
    demand(none, 4, :down),
  ]
  expect listing_by_position(runs_of(5, demands)) == """
    Starting order, from the top of the deck:
      1-2  any card face up (2 cards)
        3  any card face down
        4  free
        5  any card face down

    """
}
