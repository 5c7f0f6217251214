# Notes

## Open questions
- **What does it mean for a half to lead?** Here, its top card ends up on top. So in an odd packet
  only the larger half can lead, or two cards of one half would end up together.
- **May a trick reveal the same card twice?** Here it may not, since a deck has one of each. A real
  duplicate can be given a name of its own.
- **May cards be revealed partway through?** The spec speaks of the final reveal, so here they may
  not.

## Rules that must always hold
1. If I stack the deck as printed and do my moves, I get my reveal, with every card facing the
   right way.
2. A free position really is free: whatever I put there, either way up, the trick still works.
3. A position that isn't free really matters: if I get it wrong, the reveal is wrong.
4. I'm never told to put two cards in one position, one card in two positions, or a card outside
   the deck.
5. A move that can't be done, such as an impossible shuffle, is refused by name, and no deck is
   printed. A move that can be done isn't refused as impossible.
