# Notes

## Open questions
- **What does it mean for a half to lead?** Here, its top card ends up on top. So in an odd packet
  only the larger half can lead, or two cards of one half would end up together.
- **May a trick reveal the same card twice?** Here it may not, since a deck has one of each. A real
  duplicate can be given a name of its own.
- **May cards be revealed partway through?** The spec speaks of the final reveal, so here they may
  not.
- **How many cards may a trick reveal?** The spec sets no limit. Here it's 5,000,000, counting
  `the rest`, because each takes memory. Without one, a vast deck would crash the program.
- **Should a pile have to be declared?** Here any new name makes one, so a slip can give a deck for
  a different trick: `deal 4 into A B face-up` deals three piles, and `gather A B onto dekc` leaves
  the deck as it was. Declaring piles first would catch those, at the cost of a line in each trick.
- **Should `the rest` be refused when no card is left for it?** Here it's accepted and asks for
  nothing, so `reveal the rest face down` is ignored after `reveal the rest face up`.
- **Are names in quotes that look alike the same card?** Here they're compared exactly as written,
  so `"AS"`, `"as"` and `AS` are three cards, and a listing may ask for all three. They could be
  compared without regard to capitals, and refused as one card revealed twice.

## Rules that must always hold
1. If I stack the deck as printed and do my moves, I get my reveal, with every card facing the
   right way.
2. A free position really is free: whatever I put there, either way up, the trick still works.
3. A position that isn't free really matters: if I get it wrong, the reveal is wrong.
4. I'm never told to put two cards in one position, one card in two positions, or a card outside
   the deck.
5. A move that can't be done, such as an impossible shuffle, is refused by name, and no deck is
   printed. A move that can be done isn't refused as impossible.

## Other rules
- Only the first mistake in a file is reported.
- A line ends with LF or CR LF. One with any other line break inside it, such as a lone CR, is
  refused, even if that's in a comment.
- A move or a reveal that works on an empty packet is refused, since it's nearly always a slip. An
  empty pile may still be gathered.
- A count may be 0, and a cut may be of the whole packet. Neither changes anything.
- A packet of one card can be shuffled, and its larger half is that card.
- A pile can't be named twice in one deal or one gather.
- A trick has to reveal something. The piles needn't be gathered first.
- A name in quotes can't be blank, or hold control characters.
- A number can be at most 2^56.
