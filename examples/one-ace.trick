# I cut the deck and deal four cards. The last one dealt is the ace of spades.
deck 52
cut 10
deal 4 into spectator
reveal AS face down of spectator
