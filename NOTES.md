# Notes

## Rules that must always hold
1. News takes effect exactly once, in the order it joined the tape.
2. A trade never creates or destroys a share: those held, for sale and set aside make 40 of each
   company, none of them is below zero, and exactly as many are set aside as are owed. Cash is never
   below zero.
3. Computer brokers don't cheat: they estimate prices from the ticker, the cards they played or
   peeked at, and trades made in the open.
4. My screen never gives away a face-down card that I didn't play or peek at, or the card that I'll
   draw before my turn has ended.
5. Heavier trading never shortens the delay, and I always get another turn before my card prints,
   unless the bell rings first.
6. The game always reaches the closing bell, since even a squeezed broker can finish a turn, and
   nobody is ranked until the tape has run out.
7. The closing chart tells the truth about who knew what when.
8. The page of past news gives away no face-down card, and reading it changes nothing in the game.
9. Vera never earns a BLUFF mark. She values her cards as the others do, and then takes the best
   trade that isn't against the one she planted, or peeks or holds, by her usual standards.
10. On anyone's turn and at the bell, the arrow by a price compares it with what it was during my
    last finished turn: ▲ if higher, ▼ if lower, and none if it's equal or I haven't finished a turn.
11. Only news can squeeze a broker or deepen a squeeze.
12. I can take my card back, for free and as often as I like, until I've paid for a peek or my turn
    has ended. The game then goes on exactly as if I had planted my final choice in the first place.
    After that the card stays on the tape, as a rival's always does.
13. From my first card until the closing chart, no single key but Ctrl-C ends the game. On every
    screen and at any size, q asks first and the game waits. A second q quits, any other key returns
    to the floor, and resizing is no answer. With no card on the tape, or once the chart has been
    shown, q quits at once. The chart counts as shown once it has opened, however briefly.

## Other rules
### The cards and the tape
- You open each round. Each broker starts with $500, five shares of each company at $50, and three
  cards.
- A planted card is replaced as its turn ends. Until then its place in your hand is blank, and the
  other two stay where they were.
- The deck has 60 cards: for each company, a rise and a fall of $2, 3, 4, 5, 6, 7, 8, 10, 12 and 15.
- Only news moves prices, and never below $1. The rest of such a fall is lost, so later good news
  counts in full.
- Cards print at the end of a turn. When the delay grows the tape stalls, and when it shrinks several
  cards print at once.
- There are only a million fresh games, so a deal isn't safe from a search by a program.

### Trading and peeking
- A turn has one trade or some peeks, and never both.
- A trade is 1 to 9 shares of one company, with the exchange, for no commission. The exchange can
  run out of shares but not of money. There's no borrowing money.
- You may peek at as many cards as you like, and everyone sees who peeked at which. A refused peek
  doesn't count as paid for.
- Before a paid peek, b, s and h do nothing at the peek prompt. After one, those keys and u change
  nothing, and a notice says why. Esc then ends your turn, as Enter does.
- u works from any prompt of your turn. It drops a half-chosen trade, clears any notice and asks for
  a card again, which may be the same one. It does nothing when there's no card to take back.

### Selling short
- A sale takes the shares that you hold first, and a purchase first buys back what you owe. The whole
  trade is paid for, and counts toward the delay.
- The shares that the exchange sets aside aren't for sale, and a trade is refused if it would leave
  fewer than none for sale.
- A short sale, a peek, or a purchase that leaves you holding that company is refused if spare cash
  would then be below zero. Buying back takes only the cash to pay for it.
- Nothing is ever traded for a squeezed broker, or bought back at the bell, so a score may be below
  zero.
- The prompts offer every number that's allowed. The line of keys under "How many" says which would
  sell short, so that a refusal doesn't hide it.

### The rivals
- They use printed news only through the ticker's prices. So they learn that someone bluffs by
  peeking, and not by watching the tape print.
- A rival's peek changes how far they trust that broker's trades. A bluff lowers it a lot, and a
  trade in another company a little. An honest trade raises it, and two more than make up for a
  first bluff.
- They short and buy back when that's their best trade, and count owed shares, theirs and others',
  when choosing a card. They read a short sale as a sale, and buying back as a purchase.
- A rival is low on money when their spare cash is under $250. Until the last round, they then lean
  toward what raises it (selling what they hold, buying back) and away from what lowers it (buying
  more, shorting). So their best trade may stop at zero.
- A rival may still bluff with their last dollars, and needn't undo a bluff.

### The floor
- "You know" is the sum of the face-down cards about a company that you planted or peeked at.
- BLUFF marks any trade against the card planted on the same turn, whatever the reason for it.
  That includes shorting on good news, and buying back on bad news.
- The floor shows owed shares as negative holdings, and your spare cash whenever you owe any. It
  puts ! after the name of each squeezed broker, and says what that means.
- The tape says "short 9 RAD", and the other screens "shorted 9 RAD", with the trade's whole size.
  Buying back is shown as a purchase.
- The floor shows the newest three printed cards, and always names the key t. When more than three
  are new, the "Just printed" heading says how many of those it leaves out.

### Pauses
- The game waits while the rules or past news are open, and while the terminal is too small.
- In a terminal that's too small, only q and the answer to its question count, and as much of the
  question is shown as fits.
- The rules open at their first page. Any key but Left, Right and q only returns to the game.
- t opens past news from any prompt on the floor, on anyone's turn and at the bell, but not from the
  closing chart. t, Esc, Backspace, Enter or Space returns to the prompt that you left, with any
  notice that was showing. Plain keys other than those, q, Up and Down do nothing there, not even ?.
- Past news lists every printed card, newest first, one to a line: the round it was planted in, its
  company, change and headline, who planted it, what they did on that turn, and any BLUFF mark. With
  no cards it says "Nothing yet."
- That page fits 80 by 24, always opens at the newest card, and shows when there's more.
- A printed card is new if it printed since your last finished turn, or as that turn ended. Reading
  about it doesn't change that.
