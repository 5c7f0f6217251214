// Works out the starting order from the reveal.
import ./moves { Placement }
import ./routine { Routine }

// A card that has to lie a certain way. If `card` is none, any card will do.
pub data Demand { card: Text?, placement: Placement }

// Returns what the starting deck needs, from the top down, for the routine to end in the reveal.
// A position that it leaves out is free.
pub fn plan(routine: Routine, shown: [Demand]) -> List<Demand> {
  var stack = shown.map(demand => {
    Demand { card: demand.card, placement: routine.trace_back(demand.placement) }
  })

  stack.sort_by_int(demand => demand.placement.depth)
  stack
}
