import ./moves { Facing }

// Lays runs of these sizes down the deck.
fn listed(parts: [(Size, Content)]) -> Text {
  var runs = List<Run>(), above: Size = 0
  for (count, content) in parts {
    runs.push(Run { above, count, content })
    above += count
  }

  listing_by_card(runs)
}

fn named(name: Str, facing: Facing) -> (Size, Content) { (1, :card(name, facing)) }

test "playing cards come first, by suit and rank, and then other names from the top" {
  names = [`"z"`, "AS", "JH", `"second AC"`, "10H", "2H", "KC", `"a"`, "9D"]
  expect listed(names.map(name => named(name, :up))) == """
    Starting order, by card:
      KC at 7, face up
      9D at 9, face up
      2H at 6, face up
      10H at 5, face up
      JH at 3, face up
      AS at 2, face up
      "z" at 1, face up
      "second AC" at 4, face up
      "a" at 8, face up

    """
}

test "the last line counts the free positions" {
  ace = named("AS", :down)
  expect listed([ace, (1, :free)]).lines()[1..]
    == ["  AS at 1, face down", "The other position is free."]
  expect listed([(1, :free), ace, (1, :free)]).lines()[1..]
    == ["  AS at 2, face down", "The other 2 positions are free."]
}

test "a position that needs only a facing is listed last, and isn't free" {
  expect listed([
    (2, :card(none, :down)),
    named(`"joker"`, :up),
    (1, :card(none, :up)),
    (3, :free),
    named("KS", :down),
  ]) == """
    Starting order, by card:
      KS at 8, face down
      "joker" at 3, face up
      any card at 1-2, face down
      any card at 4, face up
    The other 3 positions are free.

    """
}
