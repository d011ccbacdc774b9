# Notes

## Open questions about the spec
- **How many of the four brokers are people?** One. You open each round, against three computers.
- **Must a broker buy, sell or peek?** No: a broker may also hold, so nobody is forced into a loss
  or left with no move. A turn has one trade or some peeks, and never both.
- **May computer brokers use printed news?** Only through the ticker's prices, which their estimates
  start from. So they learn that someone bluffs by peeking, and not by watching the tape print.
- **Do trades move prices?** No. Only news does. Trades move the delay.
- **Should the floor show all the news since your last turn?** It shows the newest three cards, and
  about four print in a round. So if you skip ahead, you often see a card and its BLUFF mark only on
  the closing chart. More would need a taller screen or a page of past news.
- **Must the deal be safe from a search?** It isn't. There are a million fresh games, so a person
  with a program could find theirs from their first few cards. Longer numbers would stop that, and
  be harder to write down.

## Rules that must always hold
1. News takes effect exactly once, in the order it joined the tape.
2. A trade never creates or destroys a share, and nobody spends money or sells shares they lack.
3. Computer brokers don't cheat: they estimate prices from the ticker, the cards they played or
   peeked at, and trades made in the open.
4. My screen never gives away a face-down card that I didn't play or peek at.
5. Heavier trading never shortens the delay, and I always get another turn before my card prints,
   unless the bell rings first.
6. The game always reaches the closing bell, and nobody is ranked until the tape has run out.
7. The closing chart tells the truth about who knew what when.

## Other rules
- Each broker starts with $500, five shares of each company at $50, and three cards. A planted card
  is replaced at once.
- The deck has 60 cards: for each company, a rise and a fall of $2, 3, 4, 5, 6, 7, 8, 10, 12 and 15.
- No price falls below $1. The rest of such a fall is lost, so later good news counts in full.
- A trade is 1 to 9 shares of one company, with the exchange, for no commission. The exchange can
  run out of shares but not of money. There's no borrowing or selling short.
- A peek costs $3 a card, for as many cards as you like. Everyone sees who peeked at which card.
- Cards print at the end of a turn. When the delay grows the tape stalls, and when it shrinks several
  cards print at once.
- A broker's score is their cash plus their shares at the closing prices. Equal scores share a place.
- "You know" is the sum of the face-down cards about a company that you planted or peeked at.
- BLUFF marks any trade against the card planted on the same turn, whatever the reason for it.
  So Vera, who never means to bluff, sometimes gets one.
- A rival's peek changes how far they trust that broker's trades. A bluff lowers it a lot, and a
  trade in another company a little. An honest trade raises it, and two more than make up for a
  first bluff.
- Once you've paid for a peek, Esc ends your turn, as Enter does.
- The game that n deals follows from the last one's number and how many moves its rivals made. So
  after a replay, n may deal a game that you've had before.
- Games aren't saved, so quitting one that's under way takes a second q. Ctrl-C quits at once.
- The game pauses while the rules are shown, and while the terminal is too small. There q quits at
  once.
