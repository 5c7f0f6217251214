# Reviews

## 2027-01-06, at d8fec49
**No bug found.**

Tried on the built program:
- 40,000 random tricks against a separate forward model, written from README.md, with every form of
  move and reveal, several phases, lists of piles and mixed spellings. Both listings matched exactly.
  So did the line of each refusal, and the wording of about 2,800 clashes.
- About 130 odd tricks by hand: counts at 0, at the packet's size and at 2^56, piles named like
  keywords, stray words, `#` and commas in quotes, emoji, invisible characters, line endings, a
  byte-order mark, UTF-16, and a refused line of a megabyte.
- The option in each place, links, named pipes, input that arrives in pieces, one trick twice, the
  program's own output as input, a closed input or output, a full disk and `| head`.
- Large tricks: five million named cards by card (7 s, 1.6 GB), a listing of five million lines
  (4 s), a million deals and gathers (3 s) and 100,000 phases (27 s).

### For the owner to decide
README.md or NOTES.md gives each of these, so none is counted as a bug. The first two can print a
stack that fails in performance, with exit code 0 and no warning.

1. **Without a `piles` line, a stray word is a new pile.** That goes beyond misspelled names. With
   `deck 8`, `deal 4 into A B turning-each` and `reveal AS face up of A`, it deals into three piles
   and prints `4  AS face up`. With `turning each`, the answer is `3  AS face down`. `deal 4 into
   A B reversed` and `deal 4 into four hands` are accepted too. A `piles` line catches the stray word.
   Should that line be required, or a pile that's never used again be pointed out?
2. **One card in two spellings is asked for twice.** With `deck 4`, `reveal "Étoile" face up`,
   `cut 1` and `reveal "étoile" face up`, it puts the card at both 1 and 2, though with one such card
   the trick can't be done. So it does for `AS` and `"A♠"`, and for `"red joker"` with and without a
   no-break space, where the two printed names look the same. Should such pairs be joined, or
   pointed out?
3. **`--by-card` prints lines that its ticket doesn't give,** such as `any card at 1-2, face up`.
   This is the open question in NOTES.md. Calling those positions free would break SPEC.md's rule
   that every card faces the right way, so the lines look right to me.
4. **Time grows with the piles too.** Dealing 100,000 cards into 100,000 piles, gathering them and
   revealing `the rest` is only two moves, but takes 36 s. With 10,000 it takes 0.3 s. No real trick
   comes near this. README.md gave the time by moves and cards alone, and is corrected after this
   review.
