# cardstack

Works backward from a card trick's final reveal, through its cuts, deals and perfect shuffles, and
prints the order to stack the deck in.

Build it with `stet release -o out/cardstack`, and give it a file, or `-` for standard input. This
one is examples/four-aces.trick:

    # Four hands are dealt, and the dealer's has the aces, with the spade face up.
    deck 52
    piles A B C packet west north east dealer
    cut 10
    shuffle top leads
    deal 15 into A B C
    gather C A B
    lift 7 onto packet
    shuffle packet bottom larger, bottom leads
    gather packet
    deal 16 into west north east dealer
    turn over top 1 of dealer
    reveal AS face up of dealer
    reveal AH AD AC face down at 2 of dealer

`out/cardstack examples/four-aces.trick` prints:

    Starting order, from the top of the deck:
       1-13  free (13 cards)
         14  AD face down
         15  free
         16  AH face down
      17-41  free (25 cards)
         42  AC face down
         43  free
         44  AS face down
      45-52  free (8 cards)

A free position can hold any other card, either way up. A move that can't be done is refused:

    $ printf 'deck 51\nshuffle top larger, bottom leads\n' | out/cardstack -
    cardstack: line 2, `shuffle top larger, bottom leads`: the deck has 51 cards, so the larger half has to lead, or two of its cards would end up together

It exits with 1 if the trick is refused, 2 if the command line is wrong or the file can't be read,
and 3 if output was lost. A closed pipe, as with `| head`, ends it quietly with 141.

## The notation
A trick is `deck N`, then a list of its piles if you like, then a line for each move, and then the
reveal. Capitals don't matter outside quotes, commas count as spaces, and `#` starts a comment.

Picture each packet lying on the table. Its top card is the uppermost, whichever way it faces, and
is at position 1. A line works on the deck unless it names a pile. A pile is made by putting cards
on a new name, which is a letter followed by any letters, digits, `-` or `_`. Small words such as
`top`, `and` or `pile` can't be names, and nor can `face-up`, `face-down`, `faceup` or `facedown`.
`deck` can stand wherever a pile can.

List your piles, as in `piles A B packet`, and a line that names any other is refused. **Without
that line, a misspelled name makes a new pile,** so `gather A B onto dekc` prints a deck for a trick
that you didn't mean. The list comes once, straight after `deck N`, and has one or more different
names, without `deck`. It only limits the names: a listed pile needn't be used, and doesn't exist
until a move makes it.

| Move | What it does |
|-|-|
| `cut 5`, `cut 5 of A` | Moves five cards from the top to the bottom. |
| `deal 12 into A B C`, `deal all from A into B C` | Deals one card at a time onto each pile in rotation, on top of any cards that it has. End with `turning each` to turn each card over as it's dealt. |
| `lift 5 onto A`, `lift all from A onto B` | Moves the top cards as a block, which keeps their order. |
| `gather B A C`, `gather B A onto C` | Stacks the piles with the first on top, and puts them on top of the deck, or of the pile after `onto`. To put A under the deck, write `gather deck A`. |
| `turn over`, `turn over A` | Reverses the packet and flips every face. |
| `turn over top 3`, `turn over bottom 3`, `turn over 7`, `turn over 4 to 9 of A` | Does the same to just those cards, where they lie. `7` is the seventh card alone. |
| `shuffle top leads`, `shuffle A bottom leads` | Splits an even packet in half and interleaves the halves. The leading half's top card ends up on top. `out` is short for `top leads`, and `in` for `bottom leads`. |
| `shuffle top larger, top leads` | The same for an odd packet, which has to say which half is larger. Only the larger half can lead. |

| Reveal | What it asks for |
|-|-|
| `reveal AS face up` | The ace of spades is face up on top of the deck. |
| `reveal KH QH JH face down at 4 of A` | Those cards are at positions 4, 5 and 6 of pile A. |
| `reveal 2C 3C face up at bottom` | Those are the deck's last two cards. There's also `at top`. |
| `reveal the rest face down`, `reveal the rest of A face up` | Each card of the packet that no earlier line reveals faces that way. A packet can have only one such line. |

A card is a rank (`A`, `2` to `10` or `T`, `J`, `Q`, `K`) and a suit (`C`, `D`, `H`, `S`). Name any
other in quotes, such as `"red joker"` or `"second AS"`, and write `any` if only its facing matters.
No card or position can be revealed twice, and a trick can reveal at most 5,000,000 cards.

Two names in quotes are the same card if they differ only in the capitals A to Z, in spaces at
either end, or in how many spaces stand between two words. One that spells a playing card in that
way, such as `"as"` or `" TH "`, is that card, and is printed as `AS` or `10H`. Any other is printed
as it's written. **Nothing else is guessed:** `"ace of spades"`, `"second AS"` and `"any"` are cards
of their own, so a trick that reveals both `AS` and `"ace of spades"` asks for two cards. **Only the
ordinary space counts as a space,** so `"red joker"` with a no-break space, as pasted from a web
page, looks the same and is another card.

## What's proved and what's tested
src/hands.stet says what each move does to real cards. The proofs are stated in its terms, and hold
for every deck and every list of moves. They start from the trick as it was read, and end at the
text that's written to standard output.

**Proved of the printed listing** (src/main.stet, src/starting_order.stet, src/listing.stet):
- A deck ends in the reveal, with every card facing the right way, if and only if it's stacked as
  the listing says. So a free position never matters, and every other position does.
- The listing has each position of the deck exactly once, in order, and no named card twice. Names
  are compared by `identity` in src/cards.stet. That it joins just the spellings above is only
  tested.
- A trick that's accepted gets that listing and nothing else, or exits with 3 if the write fails.
  That leaves out a closed pipe, which ends the program at once. A trick that's refused prints no
  deck, and exits with 1.
- The input goes unread only if the command line is wrong, or it can't be read or isn't UTF-8.

**Proved of the moves** (src/routine.stet, src/gathering.stet, src/notation.stet):
- The planner refuses a move exactly when it can't be done to the cards that are there, and the
  whole trick is then refused.
- No move loses a card or makes one.
- A gather empties its piles, puts their cards on the destination with the first pile on top, and
  moves nothing else. It goes through a packet with no name, the hand, which is empty between lines.
- Once a list of piles has been read, it never changes, and no line leaves a card on a pile that
  isn't in it. Reading the list moves no card and makes no pile.

**Proved of the reveal** (src/reveals.stet, src/notation.stet):
- Every revealed position lies inside its packet.
- A card is refused as already revealed exactly when its position or its identity came earlier,
  and the whole trick is then refused.
- `the rest` is every card of its packet that wasn't revealed earlier, and asks only for a facing.
  It's refused as a repeat exactly when that packet has had one, and so is the whole trick.
- A reveal never holds more than 5,000,000 cards, and is refused as too large only if it has more.

**Only tested:** that a well-written trick is accepted; that no line is skipped, and its words are
read as the right move, list, packet, cards and positions; that listing the piles never changes the
printed deck; the notation's own refusals, such as of an empty pile or of `face-up` as a name; the
line that a refusal names, and its wording; and that the listing's columns line up.
src/rehearsal.tests checks the reading and the refusals against a separate pair of hands that move
one card at a time. It tries each form of move and reveal in several spellings, and generated tricks
on decks of up to 120 cards, with and without a list of piles. src/cards.tests draws spellings of
cards, and src/comments.tests tries every character in a comment.

**Crashes.** Reading and planning are proved to end, and the program's own indexes and arithmetic
are proved not to fail. Three things are checked at run time instead: that a count of a line's words
doesn't overflow, that a deal is read with a pile, and that only a named card can be named twice.
The libraries' own checks, time and memory aren't covered. The program is tested on a million moves,
on a million piles, on a deck of 2^56 cards and on the largest reveal, which can take 1.7 GB, or
more if its cards have names. Its time grows with the number of moves times the number of revealed
cards.
