# Notes

## Open questions
None.

## Rules that must always hold
1. If I stack the deck as printed and do my moves, I get every reveal at its moment, with every card
   facing the right way.
2. A free position matters to no phase: whatever I put there, either way up, the trick still works.
3. Every other position matters to at least one phase: if I get it wrong, a reveal is wrong.
4. I'm never told to put two cards in one position, a card outside the deck, or one card in two
   positions, in any of the spellings that README.md gives for it.
5. A move that can't be done, such as an impossible shuffle, is refused by name, and no deck is
   printed. A move that can be done isn't refused as impossible.
6. If I list my piles, no card ever goes onto a pile that I didn't list.
7. Listing my piles never changes the deck that's printed. It can only get the trick refused.
8. My reveals are refused as clashing only if no deck, with at most one of each named card, could
   give them all.
9. With `--by-card`, every card that I name appears exactly once, with the position and facing that
   the listing by position gives it. The rules above hold for both listings.
10. `--by-card` changes only how a stack is printed. A trick is refused in the same way with it and
    without it.
11. A trick with a slip of punctuation, as README.md gives them, prints no deck, with or without a
    `piles` line or `--by-card`. The slips are:
    - a list of piles with commas between only some of its names
    - a first `#` outside quotes that comes after a word, and touches it or has a digit next
    - a name in quotes that touches another word or name

## Other rules
- The cards of `the rest` count toward the 5,000,000 that a trick can reveal.
- Only the first mistake in a file is reported.
- A list's commas are checked before its names, so `piles left hand, right hand` is refused for a
  missing comma, and not for listing `hand` twice.
- A quote that isn't closed is refused for that, even if a name in quotes also touches a word.
- A reveal's cards are checked from the top, once its line has been read and fits its packet. A card
  that its own phase has revealed already, or that's one card too many, is refused for that, even if
  it also clashes with an earlier phase.
- A clash spells a card as the listing would. It spells a pile as the refused line does, or, if
  that line doesn't name it, as the move that made it did.
- A line ends with LF or CR LF. One with any other line break inside it, such as a lone CR, is
  refused, even if that's in a comment.
- A move or a reveal that works on an empty packet is refused, since it's nearly always a slip. An
  empty pile may still be gathered.
- A count may be 0, and a cut may be of the whole packet. Neither changes anything.
- A packet of one card can be shuffled, and its larger half is that card.
- A pile can't be named twice in one deal or one gather.
- A trick has to reveal something. The piles needn't be gathered first.
- A name in quotes can't be blank, or hold control characters.
- A number can be at most 2^56.
