# cardstack

cardstack tells a magician how to stack a deck for a card trick. You write down your moves, such as
cuts, deals and perfect shuffles, and the cards that you want to reveal. It works backward from the
reveals, and prints where each of those cards has to start, and which way it has to face.

## Your first trick
A trick is a text file. It gives the size of the deck, and then has a line for each move and each
reveal. This one is examples/one-ace.trick, where `AS` is the ace of spades:

    # I cut the deck and deal four cards. The last one dealt is the ace of spades.
    deck 52
    cut 10
    deal 4 into spectator
    reveal AS face down of spectator

From the top of this project, build the program and give it the file:

    stet release -o out/cardstack
    out/cardstack examples/one-ace.trick

It prints the order to stack the deck in:

    Starting order, from the top of the deck:
       1-13  free (13 cards)
         14  AS face down
      15-52  free (38 cards)

So put the ace face down, 14th from the top. A free position can hold any other card, either way up.

Give `-` in place of the file to read the trick from standard input. If a line can't be done, the
program says which and why, and prints no deck:

    $ printf 'deck 51\nshuffle top larger, bottom leads\n' | out/cardstack -
    cardstack: line 2, `shuffle top larger, bottom leads`: the deck has 51 cards, so the larger half has to lead, or two of its cards would end up together

It exits with 0 once it has printed the order, 1 if the trick is refused, 2 if the command line is
wrong or the file can't be read, and 3 if output was lost. A closed pipe, as with `| head`, ends it
quietly with 141.

## Writing a trick
A trick is `deck N`, then a list of its piles if you like, and then its moves and reveals. Capitals
don't matter outside quotes, commas count as spaces, and `#` starts a comment.

A packet is the deck or a pile. Picture each one lying on the table. Its top card is the uppermost,
whichever way it faces, and is at position 1. A line works on the deck unless it names a pile, and
you make a pile by putting cards on a new name.

### Moves
| Move | What it does |
|-|-|
| `cut 5`, `cut 5 of A` | Moves five cards from the top to the bottom. |
| `deal 12 into A B C`, `deal all from A into B C` | Deals one card at a time onto each pile in rotation, on top of any cards that it has. End with `turning each` to turn each card over as it's dealt. |
| `lift 5 onto A`, `lift all from A onto B` | Moves the top cards as a block, which keeps their order. |
| `gather B A C`, `gather B A onto C` | Stacks the piles with the first on top, and puts them on top of the deck, or of the pile after `onto`. To put A under the deck, write `gather deck A`. |
| `turn over`, `turn over A` | Reverses the packet and flips every face. |
| `turn over top 3`, `turn over bottom 3`, `turn over 7`, `turn over 4 to 9 of A` | Does the same to just those cards, where they lie. `7` is the seventh card alone. |
| `shuffle top leads`, `shuffle A bottom leads` | Splits an even packet in half and interleaves the halves. The leading half's top card ends up on top. `out` is short for `top leads`, and `in` for `bottom leads`. |
| `shuffle top larger, top leads` | The same for an odd packet, which has to say which half is larger. Only the larger half can lead. |

### Reveals
| Reveal | What it asks for |
|-|-|
| `reveal AS face up` | The ace of spades is face up on top of the deck. |
| `reveal KH QH JH face down at 4 of A` | Those cards are at positions 4, 5 and 6 of pile A. |
| `reveal 2C 3C face up at bottom` | Those are the deck's last two cards. There's also `at top`. |
| `reveal the rest face down`, `reveal the rest of A face up` | Each card of the packet that no earlier line of this phase reveals faces that way. A packet can have only one such line in a phase. |

No card or position can be revealed twice in one phase, which is a group of reveals with no move
between them. A trick can reveal at most 5,000,000 cards, and a card counts each time that it's
revealed.

### A longer trick
This one is examples/four-aces.trick:

    # Four hands are dealt, and the dealer's has the aces, with the spade face up.
    deck 52
    piles A B C packet west north east dealer
    cut 10
    shuffle top leads
    deal 15 into A B C
    gather C A B
    lift 7 onto packet
    shuffle packet bottom larger, bottom leads
    gather packet
    deal 16 into west north east dealer
    turn over top 1 of dealer
    reveal AS face up of dealer
    reveal AH AD AC face down at 2 of dealer

`out/cardstack examples/four-aces.trick` prints:

    Starting order, from the top of the deck:
       1-13  free (13 cards)
         14  AD face down
         15  free
         16  AH face down
      17-41  free (25 cards)
         42  AC face down
         43  free
         44  AS face down
      45-52  free (8 cards)

### Naming piles
A pile's name is a letter followed by any letters, digits, `-` or `_`. Small words such as `top`,
`and` or `pile` can't be names, and nor can `face-up`, `face-down`, `faceup` or `facedown`. `deck`
can stand wherever a pile can.

List your piles, as in `piles A B packet`, and a line that names any other is refused. **Without
that line, a misspelled name makes a new pile,** so `gather A B onto dekc` prints a deck for a trick
that you didn't mean. The list comes once, straight after `deck N`, and has one or more different
names, without `deck`. It only limits the names: a listed pile needn't be used, and doesn't exist
until a move makes it.

### Naming cards
A card is a rank (`A`, `2` to `10` or `T`, `J`, `Q`, `K`) and a suit (`C`, `D`, `H`, `S`). Name any
other in quotes, such as `"red joker"` or `"second AS"`, and write `any` if only its facing matters.

Two names in quotes are the same card if they differ only in the capitals A to Z, in spaces at
either end, or in how many spaces stand between two words. One that spells a playing card in that
way, such as `"as"` or `" TH "`, is that card, and is printed as `AS` or `10H`. Any other is printed
as it's first written. **Nothing else is guessed:** `"ace of spades"`, `"second AS"` and `"any"` are
cards of their own, so a trick that reveals both `AS` and `"ace of spades"` asks for two cards.
**Only the ordinary space counts as a space,** so `"red joker"` with a no-break space, as pasted
from a web page, looks the same and is another card.

## Routines with several reveals
Moves may follow a reveal, and you get one stack for the whole routine. This one has two phases, and
is examples/aces-then-flush.trick:

    # I deal myself four aces, gather the hands, and deal a royal flush.
    deck 52
    piles north east south dealer
    deal 20 into north east south dealer
    reveal AS AH AD AC face down of dealer
    gather north east south dealer
    deal 20 into north east south dealer
    reveal KS AS QS JS 10S face down of dealer

It prints:

    Starting order, from the top of the deck:
        1-3  free (3 cards)
          4  KS face down
          5  10S face down
        6-7  free (2 cards)
          8  AC face down
          9  free
         10  JS face down
         11  free
         12  AD face down
      13-14  free (2 cards)
         15  QS face down
         16  AH face down
      17-19  free (3 cards)
         20  AS face down
      21-52  free (32 cards)

Reveal lines with no move between them are one phase. Any move ends it, even `cut 0`, but a comment
or a blank line doesn't. A reveal describes the table at that moment, and moves and turns nothing.
Each phase starts afresh, so it may show a card again, and its `the rest` includes cards that
earlier phases showed. Moves after the last reveal don't change the listing, but have to be
possible.

A position is free only if no phase reveals its card. A card that several phases show is listed
once, with its name if any of them gives one.

If no stack can give a reveal together with those before it, that line is refused. With `AS KS` in
place of `KS AS` above, you get:

    cardstack: line 8, `reveal AS KS QS JS 10S face down of dealer`: AS, from line 5, is now at position 2 of pile dealer

The reason is for the line's first card, from the top, that clashes, and is the first of these that
applies. Its position and facing are the card's real ones at the refused line.

| Reason | What it means | Its line is the first that |
|-|-|-|
| `AS, from line 4, is now at position 2 of pile dealer` | The card that you name is somewhere else. | named that card |
| `position 1 of the deck holds KS, from line 4` | You name a card where another named card lies. | named the other card |
| `position 3 of pile left is face down, from line 4` | The card faces the other way. | revealed it, by name or not |

## Listing by card
To look up where each card goes, add `--by-card`, before or after the file or `-`.
`out/cardstack --by-card examples/four-aces.trick` prints:

    Starting order, by card:
      AC at 42, face down
      AD at 14, face down
      AH at 16, face down
      AS at 44, face down
    The other 48 positions are free.

Each card that you name has one line, with its starting position and facing. Playing cards come
first: clubs, diamonds, hearts and then spades, each from ace to king. Cards with other names follow,
from the top of the deck. The last line counts the free positions, and is left out if there are none.

A position that's revealed only by `any` or `the rest` isn't free, since its card has to face the
right way. These come after the named cards, from the top, and neighbors that face the same way
share a line:

    Starting order, by card:
      AS at 3, face up
      "red joker" at 1, face up
      any card at 2, face up
      any card at 4-5, face down
    The other 3 positions are free.

Refusals and exit codes are the same as without the option.

## Slips of punctuation
A line is refused if its punctuation looks like one of these three slips:
- **A list of piles has commas between all of its names, or between none.** So `spectator, my hand`
  is refused in `piles`, `deal` and `gather`. A comma before the first name or after the last
  doesn't count, so `deal 4 into A B, turning each` is fine.
- **A comment's `#` can't touch the word before it, or have a digit straight after it.** So `hand#1`,
  `hand #1` and `cut 5# note` are refused: write `hand1` or `cut 5 # note`. A line that's only a
  comment, such as `#1 opener`, is fine, and so is any `#` in quotes or later in a comment.
- **A name in quotes can't touch another word or name.** A space, a tab or a comma has to come
  between them. So `"signed "AS" card"` is refused: write `"signed AS card"`.

**Some slips can't be told from a sound line,** so they get a stack for the trick as it's written:
- A pile's name is one word, so `spectator my hand` is three piles. Write `my-hand`.
- A reveal that names no pile is about the deck, even while piles are on the table.
- `as` among a reveal's cards is the ace of spades, so `reveal KH as face up` shows two cards.

## What's proved
The compiler proves what follows for every deck and every list of moves, done to real cards as
src/hands.stet describes. The proofs start from the trick as it was read, and end at the text that's
printed. So they all rely on the first two points under "What's only tested".

**Proved of the printed listing,** by position or by card (src/main.stet, src/starting_order.stet,
src/runs.stet, src/by_position.stet, src/by_card.stet):
- A deck gives every reveal at its moment, with every card facing the right way, if and only if it's
  stacked as the listing says. So a free position matters to no phase, and every other position
  matters to at least one.
- The listing by position has each position of the deck exactly once, in order. The listing by card
  has each position that isn't free exactly once, and its last line counts the free ones.
- Neither has a named card twice.
- A trick that's accepted gets the listing that you asked for and nothing else, or exits with 3 if
  the write fails. That leaves out a closed pipe, which ends the program at once. A trick that's
  refused prints no deck, and exits with 1.
- Your trick is always looked at, unless the command line is wrong, or the input can't be read or
  isn't UTF-8.

**Proved of the moves** (src/routine.stet, src/gathering.stet, src/packets.stet, src/notation.stet):
- Once its line has been read, a move is refused exactly when it can't be done to the cards that are
  there. The whole trick is then refused.
- No move loses a card or makes one.
- Every move ends the phase.
- A gather empties its piles, puts their cards on the destination with the first pile on top, and
  moves nothing else.
- If you list your piles, no line leaves a card on any other pile. The list never changes, and it
  moves no card and makes no pile.

**Proved of the reveals** (src/reveals.stet, src/stacking.stet, src/notation.stet):
- Every revealed position lies inside its packet, as it is at that moment.
- A card is refused as already revealed exactly when its phase has already shown that card, that
  position or `the rest` of that packet.
- `the rest` is every card of its packet that its phase hasn't revealed yet, and asks only for a
  facing. It's refused as a repeat exactly when that packet has had one in that phase.
- A reveal is refused as a clash only if no deck, with at most one of each named card, could give it
  together with those before it.
- The phases together never reveal more cards than the limit, and are refused as too large only if
  they have more.
- Each of these refusals refuses the whole trick.

**Proved about crashes:** Reading a trick and working out its order always come to an end, and the
program's own indexes and arithmetic don't fail. Three things are checked at run time instead: that
a count of a line's words doesn't overflow, that a deal is read with a pile, and that the card and
the pile that a clash names are on record. The libraries' own checks aren't covered.

## What's only tested
The tests compare the program with a separate model that moves one card at a time. They try each
form of move and reveal in several spellings, and generated tricks on decks of up to 120 cards.
These things are tested, and aren't proved:
- Your file is read as you wrote it. No line is skipped, and its words are taken as the right move,
  list, packet, cards and positions.
- Two names count as one card in just the spellings given above.
- A well-written trick is accepted. A line can be refused as it's read, as for an empty packet, a
  reveal that runs past the end of its packet or `face-up` as a name, and it isn't proved that only
  bad lines are.
- The three slips of punctuation are refused.
- A reveal moves no card, and only a move ends a phase.
- Listing the piles never changes the printed deck.
- The limit on revealed cards is 5,000,000.
- A refusal names the right line and has the right wording, and a clash has the right reason, card
  and place.
- The right spelling of a card is printed, the lines by card are in order, and the columns line up.
- The program copes with a million moves, a million piles, ten thousand phases, a deck of 2^56 cards
  and the largest reveal, each by itself.

To check all of this yourself, run `stet prove --thorough` and `stet test --thorough --scripts`.

## Time and memory
Neither is proved. The largest reveal can take 1.7 GB, or more if its cards have names. Each
revealed card is traced back through all the moves before it, so the time grows with the number of
moves times the number of revealed cards, and a deal or a gather counts once for each of its piles.
A trick of 100,000 phases, each of one shuffle and one card, takes about half a minute. So does
revealing 100,000 cards that were gathered from as many piles.
