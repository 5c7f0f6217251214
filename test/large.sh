#!/bin/sh
# Runs very large tricks through the built program, $PROGRAM. Each has an answer that's known.
set -eu

# Each case writes the file `trick`, and then says what it expects.

# Runs the program with these options, and compares all that it prints with standard input.
expect_output() {
  "$PROGRAM" "$@" trick < /dev/null > out
  cmp - out
}

expect_listing() {
  printf '%s\n' 'Starting order, from the top of the deck:' "$@" | expect_output
}

# Takes the refused line's number, and the reason. The refusal has to quote that line.
expect_refusal() {
  code=0
  "$PROGRAM" trick > out 2> err || code=$?
  printf 'cardstack: line %s, `%s`: %s\n' "$1" "$(sed -n "$1p" trick)" "$2" | cmp - err
  [ "$code" = 1 ]
  [ ! -s out ]
}

expect_too_many() { expect_refusal "$1" 'a trick can reveal at most 5,000,000 cards'; }

repeat() { awk -v n="$1" -v line="$2" 'BEGIN { while (n-- > 0) print line }'; }

# Prints the names p1 to p1000000, with this separator before each.
million_piles() {
  awk -v gap="$1" 'BEGIN { for (n = 1; n <= 1000000; n++) printf "%sp%d", gap, n }'
}

# Begins a trick on a deck of this size, by revealing 2,500,000 of its cards in a pile.
reveal_half() { printf 'deck %s\nlift 2500000 onto A\nreveal the rest of A face up\n' "$1"; }

five_full_phases() { echo 'deck 1000000'; repeat 5 'reveal the rest face up\nshuffle in'; }

## Many moves, and the largest deck

# Eight out-shuffles restore 52 cards, so a million do too.
{ echo 'deck 52'; repeat 1000000 'shuffle out'; echo 'reveal AS face up at 2'; } > trick
expect_listing '     1  free' '     2  AS face up' '  3-52  free (50 cards)'

# The largest deck has 2^56 cards, which 56 in-shuffles reverse.
{ echo 'deck 72057594037927936'; repeat 56 'shuffle in'; echo 'reveal AS face up'; } > trick
expect_listing \
  '  1-72057594037927935  free (72057594037927935 cards)' \
  '    72057594037927936  AS face up'

# A card that clashes is followed through a million moves, and through the largest deck.
{
  printf 'deck 52\nreveal AS face up at 2\n'
  repeat 1000001 'shuffle out'
  echo 'reveal AS face up'
} > trick
expect_refusal 1000004 'AS, from line 2, is now at position 3 of the deck'

{
  printf 'deck 72057594037927936\nreveal AS face up\n'
  repeat 56 'shuffle in'
  echo 'reveal AS face up'
} > trick
expect_refusal 59 'AS, from line 2, is now at position 72057594037927936 of the deck'

# A card is shown again in each of ten thousand phases.
{ echo 'deck 52'; repeat 10000 'reveal AS face up\nshuffle out'; } > trick
expect_listing '     1  AS face up' '  2-52  free (51 cards)'

## Many piles

# A million piles are listed and dealt, and one more name is still noticed.
names=$(million_piles ' ')
printf 'deck 1000000\npiles%s\ndeal all into%s\n' "$names" "$names" > dealt
{ cat dealt; echo 'reveal AS face up of P1000000'; } > trick
expect_listing '  1-999999  free (999999 cards)' '   1000000  AS face up'

{ cat dealt; echo 'gather p1 onto p0'; } > trick
expect_refusal 4 "pile p0 isn't listed in the \`piles\` line"

# One missing comma is noticed at the end of a million piles.
printf 'deck 1000000\ndeal all into%s\n' "$(million_piles ,)" > dealt
{ cat dealt; echo 'reveal AS face up of p1000000'; } > trick
expect_listing '  1-999999  free (999999 cards)' '   1000000  AS face up'

{ sed 's/,p1000000$/ p1000000/' dealt; echo 'reveal AS face up of p1'; } > trick
advice='write `p999999, p1000000` for two piles, or `p999999-p1000000` for one'
expect_refusal 2 "only some of these piles have a comma between them: $advice"

## Many revealed cards

# Every one of a million cards is traced back.
cat > trick <<'END'
deck 1000000
deal all into A B turning each
gather B A
reveal AS face up
reveal the rest face up
END
expect_listing '  1-999999  any card face down (999999 cards)' '   1000000  AS face down'

# The first of a million named cards is still known in another spelling.
{
  echo 'deck 1000001'
  awk 'BEGIN { for (n = 1; n <= 1000000; n++) printf "reveal \"card %d\" face up at %d\n", n, n }'
  echo 'reveal "Card  1" face up at bottom'
} > trick
expect_refusal 1000002 '"Card  1" is already revealed'

# By card, a million other names stay in order of position, behind the playing card under them.
{
  echo 'deck 2000001'
  awk 'BEGIN { for (n = 1000000; n > 0; n--) printf "reveal \"%d\" face up at %d\n", n, 2 * n }'
  echo 'reveal KS face down at bottom'
} > trick
{
  printf 'Starting order, by card:\n  KS at 2000001, face down\n'
  awk 'BEGIN { for (n = 1; n <= 1000000; n++) printf "  \"%d\" at %d, face up\n", n, 2 * n }'
  echo 'The other 1000000 positions are free.'
} | expect_output --by-card

## The limit on revealed cards

# Five million cards can be revealed, and listed either way.
{ reveal_half 5000000; echo 'reveal AS face up at bottom'; echo 'reveal the rest face up'; } > trick
expect_listing '  1-4999999  any card face up (4999999 cards)' '    5000000  AS face up'
expect_output --by-card <<'END'
Starting order, by card:
  AS at 5000000, face up
  any card at 1-4999999, face up
END

# One more is refused, though no packet has that many.
{ reveal_half 5000001; echo 'reveal the rest face up'; } > trick
expect_too_many 4

printf 'deck 5000001\nlift 1 onto A\nreveal the rest face up\nreveal AS face up of A\n' > trick
expect_too_many 4

# A card counts each time that it's revealed, so five phases of a million cards are the most.
five_full_phases > trick
expect_listing '  1-1000000  any card face up (1000000 cards)'

{ five_full_phases; echo 'reveal AS face up'; } > trick
expect_too_many 12
