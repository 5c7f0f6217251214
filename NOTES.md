# Notes

## Open questions
None.

## Rules that must always hold
1. If I stack the deck as printed and do my moves, I get every reveal at its moment, with every card
   facing the right way.
2. A position is free exactly when it matters to no phase. Whatever I put in a free one, either way
   up, the trick still works, and if I get any other wrong, a reveal is wrong.
3. I'm never told to put two cards in one position, a card outside the deck, or one card in two
   positions, in any of the spellings that README.md gives for it.
4. A move that can't be done, such as an impossible shuffle, is refused by name, and no deck is
   printed. A move that can be done isn't refused as impossible.
5. If I list my piles, no card ever goes onto a pile that I didn't list. The list can get the trick
   refused, but it never changes the deck that's printed.
6. My reveals are refused as clashing only if no deck, with at most one of each named card, could
   give them all.
7. `--by-card` changes only how a stack is printed, so every rule here holds for both listings. Each
   card that I name appears exactly once, with the position and facing that the listing by position
   gives it, and a trick is refused in the same way.
8. A trick with one of README.md's slips of punctuation prints no deck, with or without a `piles`
   line.

## Other rules
Which mistake is reported:
- Only the first mistake in a file is reported.
- A line is refused first for a line break inside it, then for a quote that isn't closed, then for
  its `#`, and only then for a name in quotes that touches a word.
- A list's commas are checked before its names, so `piles left hand, right hand` is refused for a
  missing comma, and not for listing `hand` twice.
- A reveal's cards are checked from the top, once its line has been read and fits its packet. A card
  that its own phase has revealed already, or that's one card too many, is refused for that, even if
  it also clashes with an earlier phase.

Lines and words:
- A line ends with LF or CR LF. One with any other line break inside it, such as a lone CR, is
  refused, even if that's in a comment.
- A name in quotes can't be blank, or hold control characters.
- A number can be at most 2^56.

Moves and reveals:
- A move or a reveal that works on an empty packet is refused, since it's nearly always a slip. An
  empty pile may still be gathered.
- A count may be 0, and a cut may be of the whole packet. Neither moves a card.
- A packet of one card can be shuffled, and its larger half is that card.
- A pile can't be named twice in one deal or one gather.
- A trick has to reveal something. The piles needn't be gathered first.
- The cards of `the rest` count toward the 5,000,000 that a trick can reveal.
- A clash spells a card as the listing would. It spells a pile as the refused line does, or, if
  that line doesn't name it, as the move that made it did.
