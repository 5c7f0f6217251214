// Writes the starting order by card, so that the magician can look up where each one goes.
import ./cards { pack_size, place_in_pack }
import ./listing { Content, Run }

// Lists the runs that aren't free, sorted by card, and then counts the free positions.
pub fn listing_by_card(take runs: List<Run>) -> Text {
  free = runs.filter(run => run.content is :free).sum(run => run.count)

  // The sort is stable, so runs that tie stay in order of position.
  runs.sort_by_int(run => sort_key(run.content))

  var text = "Starting order, by card:\n"
  for run in runs {
    if run.content is :card(name, facing) {
      text.add("  {name else "any card"} at {run.positions()}, face {facing.name}\n")
    }
  }

  if free == 1 { text.add("The other position is free.\n") }
  if free > 1 { text.add("The other {free} positions are free.\n") }
  text
}

// Playing cards come first, then other names. A card with no name comes last. It isn't free, since
// the trick fails if it faces the wrong way.
fn sort_key(content: Content) -> Int {
  :card(some(name), _) = content else return pack_size + 1
  place_in_pack(name) else pack_size
}
