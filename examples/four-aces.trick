# Four hands are dealt, and the dealer's has the aces, with the spade face up.
deck 52
piles A B C packet west north east dealer
cut 10
shuffle top leads
deal 15 into A B C
gather C A B
lift 7 onto packet
shuffle packet bottom larger, bottom leads
gather packet
deal 16 into west north east dealer
turn over top 1 of dealer
reveal AS face up of dealer
reveal AH AD AC face down at 2 of dealer
