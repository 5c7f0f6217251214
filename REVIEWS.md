# Reviews

## 2027-01-06, at d8fec49
**No bug found.**

Tried on the built program:
- 40,000 random tricks against a separate forward model, written from README.md, with every form of
  move and reveal, several phases, lists of piles and mixed spellings. Both listings matched exactly.
  So did the line of each refusal, and the wording of about 2,800 clashes.
- About 130 odd tricks by hand: counts at 0, at the packet's size and at 2^56, piles named like
  keywords, stray words, `#` and commas in quotes, emoji, invisible characters, line endings, a
  byte-order mark, UTF-16, and a refused line of a megabyte.
- The option in each place, links, named pipes, input that arrives in pieces, one trick twice, the
  program's own output as input, a closed input or output, a full disk and `| head`.
- Large tricks: five million named cards by card (7 s, 1.6 GB), a listing of five million lines
  (4 s), a million deals and gathers (3 s) and 100,000 phases (27 s).

### For the owner to decide
README.md or NOTES.md gives each of these, so none is counted as a bug. The first two can print a
stack that fails in performance, with exit code 0 and no warning.

1. **Without a `piles` line, a stray word is a new pile.** That goes beyond misspelled names. With
   `deck 8`, `deal 4 into A B turning-each` and `reveal AS face up of A`, it deals into three piles
   and prints `4  AS face up`. With `turning each`, the answer is `3  AS face down`. `deal 4 into
   A B reversed` and `deal 4 into four hands` are accepted too. A `piles` line catches the stray word.
   Should that line be required, or a pile that's never used again be pointed out?
2. **One card in two spellings is asked for twice.** With `deck 4`, `reveal "Étoile" face up`,
   `cut 1` and `reveal "étoile" face up`, it puts the card at both 1 and 2, though with one such card
   the trick can't be done. So it does for `AS` and `"A♠"`, and for `"red joker"` with and without a
   no-break space, where the two printed names look the same. Should such pairs be joined, or
   pointed out?
3. **`--by-card` prints lines that its ticket doesn't give,** such as `any card at 1-2, face up`.
   This is the open question in NOTES.md. Calling those positions free would break SPEC.md's rule
   that every card faces the right way, so the lines look right to me.
4. **Time grows with the piles too.** Dealing 100,000 cards into 100,000 piles, gathering them and
   revealing `the rest` is only two moves, but takes 36 s. With 10,000 it takes 0.3 s. No real trick
   comes near this. README.md gave the time by moves and cards alone, and is corrected after this
   review.

## 2027-01-06, at 843b82f
**No bug found.** This review looked where the one above didn't.

Tried on the built program:
- 5,000 random tricks on decks of up to 2^56 cards, each built forward from a known stack, with
  counts and positions at their edges. The listing by card matched, and so did each clash's place.
- 10,888 slips: a word added, dropped, swapped or replaced in 19 forms of line, or two lines joined.
  None that's outside README.md's notation was accepted, and none crashed.
- Unicode's 1.1 million characters, each inside a quoted name. Each name was kept apart and printed
  as written, except for 175 that were refused, such as control characters and direction marks.
- Both examples cut short at every byte, and a file replaced while in use.
- A trick typed at a terminal with a long pause, non-blocking pipes with a slow reader, `--`, and
  odd file names, such as `--by-card` and one that isn't UTF-8.
- A million positions that lie 2^36 apart, 100,000 long names that are nearly alike, half a million
  piles used in turn, and 5,000 phases of 52 cards. Each took at most 2 s.

### For the owner to decide
Each of these follows README.md's notation, or falls where it's silent, so none is counted as a bug.
But each prints a stack for a trick that wasn't meant, with exit code 0 and no warning, and **a
`piles` line catches none of them.**

1. **A pile's name of two words is two piles.** With `deck 8`, `piles spectator, my hand`,
   `deal 6 into spectator, my hand` and `reveal AS face up of spectator`, it deals three piles and
   puts AS at 4. With `my-hand`, the answer is 5. Should a list that has commas between only some of
   its names be refused?
2. **A `#` inside a word starts a comment.** With `deck 8`, `piles hand#1 hand#2`,
   `deal 4 into hand#1 hand#2` and `reveal AS face up of hand#1`, it deals one pile, `hand`, and
   puts AS at 4. With `hand1` and `hand2`, the answer is 3. Should a `#` that touches the word before
   it be refused?
3. **A reveal that loses its ending is about the deck.** Cut ` of dealer` off the last line of
   examples/four-aces.trick, and AH, AD and AC go at 45, 20 and 46, in place of 16, 14 and 42. Should
   a reveal have to name its packet while other piles have cards?
4. **One card can be read as several.** With `deck 4`, `reveal "signed "AS" card" KH face up` asks
   for `"signed "`, AS and `" card"`, and puts KH at 4 in place of 2. And `reveal KH as face up at
   bottom` takes `as` for the ace of spades, and puts KH at 3 in place of 4. The listing does show the
   extra cards. Should a quote that touches another word be refused?
