# Notes

## Open questions about the spec
- **How many of the four brokers are people?** One. You open each round, against three computers.
- **Must a broker buy, sell or peek?** No: a broker may also hold, so nobody is forced into a loss
  or left with no move. A turn has one trade or some peeks, and never both.
- **May computer brokers use printed news?** Only through the ticker's prices, which their estimates
  start from. So they learn that someone bluffs by peeking, and not by watching the tape print.
- **Do trades move prices?** No. Only news does. Trades move the delay.

## Rules that must always hold
1. News takes effect exactly once, in the order it joined the tape.
2. A trade never creates or destroys a share, and nobody spends money or sells shares they lack.
3. Computer brokers don't cheat: they estimate prices from the ticker, the cards they played or
   peeked at, and trades made in the open.
4. My screen never gives away a face-down card that I didn't play or peek at.
5. Heavier trading never shortens the delay, and I always get another turn before my card prints,
   unless the bell rings first.
6. The game always reaches the closing bell, and nobody is ranked until the tape has run out.
7. The closing chart tells the truth about who knew what when.
