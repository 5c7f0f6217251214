// Works out the starting order from the reveal.
import ./ending { Demand, Ending }
import ./routine { Routine }

// Returns what the starting deck needs, from the top down, for the routine to end in the reveal.
// A position that it leaves out is free.
pub fn plan(routine: Routine, ending: Ending) -> List<Demand> {
  var stack = ending.demands.map(demand => {
    Demand { card: demand.card, placement: routine.trace_back(demand.placement) }
  })

  stack.sort_by_int(demand => demand.placement.depth)
  stack
}
