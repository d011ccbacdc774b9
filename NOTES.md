# Notes

## Open questions about the spec
- Should b, s and h get a notice at the peek prompt before you've paid, too? The ticket asks for one
  only after a paid peek, so for now they're ignored there, and p b 1 2 still buys two peeks.

## Rules that must always hold
1. News takes effect exactly once, in the order it joined the tape.
2. A trade never creates or destroys a share: those held, for sale and set aside make 40 of each
   company, none of them is below zero, and exactly as many are set aside as are owed. Cash is never
   below zero.
3. Computer brokers don't cheat: they estimate prices from the ticker, the cards they played or
   peeked at, and trades made in the open.
4. My screen never gives away a face-down card that I didn't play or peek at.
5. Heavier trading never shortens the delay, and I always get another turn before my card prints,
   unless the bell rings first.
6. The game always reaches the closing bell, since even a squeezed broker can finish a turn, and
   nobody is ranked until the tape has run out.
7. The closing chart tells the truth about who knew what when.
8. The page of past news gives away no face-down card, and reading it changes nothing in the game.
9. Vera never earns a BLUFF mark.
10. An arrow always agrees with how the price has moved since my last finished turn.
11. Only news can squeeze a broker or deepen a squeeze.
12. After I take a card back, the game goes on exactly as if I had planted my final choice in the
    first place.
13. Once I've paid for a peek or my turn has ended, its card stays on the tape.
14. Until my turn has ended, nothing on my screen depends on the card that I'll draw.
15. Between my first planted card and the closing chart, no single key but Ctrl-C ends the game.

## Other rules
- One broker is a person, who opens each round against three computers.
- A broker may hold. A turn has one trade or some peeks, and never both.
- Only news moves prices. Trades move the delay.
- Computers use printed news only through the ticker's prices. So they learn that someone bluffs by
  peeking, and not by watching the tape print.
- A rival needn't undo a bluff.
- Each broker starts with $500, five shares of each company at $50, and three cards. A planted card
  is replaced as its turn ends. Until then its place in your hand is blank, and the other two stay
  where they were.
- The deck has 60 cards: for each company, a rise and a fall of $2, 3, 4, 5, 6, 7, 8, 10, 12 and 15.
- No price falls below $1. The rest of such a fall is lost, so later good news counts in full.
- A trade is 1 to 9 shares of one company, with the exchange, for no commission. The exchange can
  run out of shares but not of money. There's no borrowing money.
- A peek costs $3 a card, for as many cards as you like. Everyone sees who peeked at which card.
- Cards print at the end of a turn. When the delay grows the tape stalls, and when it shrinks several
  cards print at once.
- A broker's score is their cash, plus the shares they hold and less those they owe, at the closing
  prices. It may be below zero. Equal scores share a place.
- The arrow by a price compares it with what it was during your last finished turn: ▲ if higher, ▼ if
  lower, and none if it's equal or you haven't finished a turn. That goes for rivals' turns and the
  bell too.
- "You know" is the sum of the face-down cards about a company that you planted or peeked at.
- BLUFF marks any trade against the card planted on the same turn, whatever the reason for it.
  That includes shorting on good news, and buying back on bad news.
- Vera values her cards as the others do, but never then trades against the one that she planted.
  She takes the best of her other trades, or peeks or holds, by her usual standards.
- A rival's peek changes how far they trust that broker's trades. A bluff lowers it a lot, and a
  trade in another company a little. An honest trade raises it, and two more than make up for a
  first bluff.
- Once you've paid for a peek, Esc ends your turn, as Enter does. b, s and h then change nothing,
  and a notice says that you can only peek again or end your turn.
- There are a million fresh games, so a deal isn't safe from a search by a program.
- n deals a fresh game from all million, as starting without a number does, whatever came before.
- Games aren't saved. From your first planted card until the closing chart has been shown, q asks
  first, on every screen. The game waits, a second q quits, and any other key returns to the floor.
  Resizing doesn't answer the question. At other times q quits at once, and Ctrl-C always does.
  The chart counts as shown once it has opened, however briefly.
- The game pauses while the rules are shown, and while the terminal is too small. There only q and
  the answer to its question count, and as much of the question is shown as fits.
- The rules have two pages, and open at the first. Left and Right turn to the other, q quits as on
  the floor, and any other key returns to the game.

### Taking a card back
- Until you pay for a peek or your turn ends, u takes back the card that you've just planted, from
  any prompt. You have the hand that you began the turn with, in its order. A half-chosen trade is
  dropped, any notice is cleared, and you're asked for a card again, which may be the same one.
- It's free, you may do it as often as you like, and it isn't a turn: nothing prints, no rival moves
  and the delay stays as it was. Rivals never take a card back.
- After a paid peek, u changes nothing, and a notice says why. A refused peek doesn't count.
- u does nothing before you've planted, on a rival's turn, at the bell, on the closing chart or in
  past news. It's just another key on the rules pages and at the question before quitting.
- With your first card taken back, the game is no longer under way, so q quits at once.

### Selling short
- A sale takes the shares that you hold first, and you owe the rest, which makes it a short sale. A
  purchase first buys back what you owe. The whole trade is paid for, and counts toward the delay.
- The exchange sets aside one share for each that's owed, until it's bought back. Those aren't for
  sale, and a trade is refused if it would leave fewer than none for sale.
- Spare cash is cash, less twice the ticker value of all that you owe. A short sale, a peek, or a
  purchase that leaves you holding that company is refused if spare cash would then be below zero.
  Buying back takes only the cash to pay for it. You may always sell what you hold, plant and hold.
- A broker whose spare cash is below zero is squeezed. Nothing is ever traded for them, and nothing
  is bought back at the bell.
- A refusal names the first thing that's lacking: shares at the exchange, cash, or spare cash.
- The prompts offer every number that's allowed. The line of keys under "How many" says which would
  sell short, so that a refusal doesn't hide it.
- Enter stops at zero when you sell a company that you hold, or buy one that you owe. Otherwise it
  trades the most that's allowed.
- The floor shows owed shares as negative holdings, and your spare cash whenever you owe any. It
  puts ! after the name of each squeezed broker, and says what that means.
- The tape says "short 9 RAD", and the other screens "shorted 9 RAD", with the trade's whole size.
  Buying back is shown as any other purchase.
- Rivals short and buy back when that's their best trade, and count owed shares, theirs and others',
  when choosing a card. They read a short sale as a sale, and buying back as a purchase.
- A rival is low on money when their spare cash is under $250. Until the last round, they then lean
  toward what raises it (selling what they hold, buying back) and away from what lowers it (buying
  more, shorting). So their best trade may stop at zero.

### Past news
- A printed card is new if it printed since your last finished turn, or as that turn ended. Reading
  about it doesn't change that.
- The floor shows the newest three printed cards, and always names the key t. When more than three
  are new, the "Just printed" heading says how many of those it leaves out.
- t opens the page of past news from any prompt on the floor, on anyone's turn and at the bell. It
  does nothing on the closing chart, and is just another key on the rules page and at the question
  before quitting.
- The page lists every printed card, newest first, one to a line: the round it was planted in, its
  company, change and headline, who planted it, what they did on that turn, and any BLUFF mark. New
  cards are marked by more than color. With no cards it says "Nothing yet."
- It fits 80 by 24 and always opens at the newest card. Up and Down scroll it, and it shows when
  there's more.
- The game pauses while it's open. t, Esc, Backspace, Enter or Space returns to the prompt that you
  left, with any notice that was showing, and does nothing else.
- There q quits as on the floor, so if you then keep playing, you're back on the floor. Other plain
  keys do nothing, not even ?.
