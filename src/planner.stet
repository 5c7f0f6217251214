// Works out the starting order from the reveal.
import ./cards { name_one_card }
import ./hands { Card }
import ./moves { deck }
import ./reveals { Demand, Reveals, fits }
import ./routine { Routine, performed }

// Whether a packet's cards have the demanded card at its depth, facing the demanded way.
pub spec fn meets(cards: [Card], demand: Demand) -> Bool {
  card = cards.get(demand.placement.depth) else return false
  card.is_face_up == (demand.placement.facing == :up)
    and (demand.card is none or demand.card == card.name)
}

// Returns what the starting deck needs, from the top down, for the routine to end in the reveal.
// A position that it leaves out is free.
pub fn plan(routine: Routine, reveals: Reveals) -> List<Demand> {
  proved require fits(reveals, routine)

  // The moves end in the reveal for exactly those decks that are stacked as planned. So a free
  // position never matters, and every other position does.
  claim every start: List<Card> {
    if start.size == routine.deck_size {
      (every demand in result { meets(start, demand) }) == (every demand in reveals.demands {
        meets(performed(start, routine.steps, demand.placement.packet), demand)
      })
    }
  }

  // The plan can be followed: it stays inside the deck, and no position or card appears twice.
  claim every demand in result {
    demand.placement.packet == deck and demand.placement.depth < routine.deck_size
  }

  claim every i in 0..result.size {
    every j in 0..i { result[j].placement.depth < result[i].placement.depth }
  }

  claim every i in 0..result.size {
    every j in 0..i { not name_one_card(result[i].card, result[j].card) }
  }

  var stack = reveals.demands.map(demand => {
    Demand { card: demand.card, placement: routine.trace_back(demand.placement) }
  })

  stack.sort_by_int(demand => demand.placement.depth)
  stack
}
