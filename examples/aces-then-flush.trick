# I deal myself four aces, gather the hands, and deal a royal flush.
deck 52
piles north east south dealer
deal 20 into north east south dealer
reveal AS AH AD AC face down of dealer
gather north east south dealer
deal 20 into north east south dealer
reveal KS AS QS JS 10S face down of dealer
