# The Tape Runs Late

A trading card game for the terminal, against three computer brokers. On your turn you put a news
card face down on the ticker tape, and then buy, sell, pay to peek, or hold. Cards print 5 to 11
turns later, depending on how heavy the trading is, and until then everyone trades at the old price.
After ten rounds the tape runs out, the richest broker wins, and a chart shows who knew what when.

Sell more than you hold, and you owe the rest. Twice the value of what you owe comes out of your
spare cash, and if news pushes that below zero you're squeezed: you can't short, peek or buy shares
to hold. What you still owe at the bell counts against your score.

    stet build
    tmp/main              # a fresh deal
    tmp/main --seed 7     # game 7, whose number is shown above the closing chart

It needs a UTF-8 terminal of at least 80 by 24, and opens on the first of two pages of rules. The
last line of the screen lists the keys that you need next.

| Key | What it does |
|-|-|
| `1` to `9` | Chooses a card, a company or a number of shares |
| `b` `s` `p` `h` | Buy, sell, peek or hold. So `2` `b` `1` `9` plants your second card and buys 9 ZEP. `s` also sells short, and `b` buys back |
| Enter or Space | Trades the most that you can, but stops at zero if you're selling what you hold or buying what you owe. Also ends your peeking, or skips the wait for rivals |
| Esc or Backspace | Steps back from a trade that you haven't made yet |
| `u` | Takes back the card that you've just planted. It's too late once you've paid for a peek or your turn has ended |
| `t` | Opens or closes the page of past news, which Up and Down scroll. NEW marks what has printed since your last turn |
| Arrows, `n` | On the closing chart, choose a company or a card, or deal a fresh game |
| `?` `q` | Rules, whose pages Left and Right turn, and quit. From your first card until the closing chart, quitting takes a second `q` |

## What's proved, and where each proof stops
The numbers are those of the rules in NOTES.md. The proofs cover the rules of play, but only part of
how your keys reach them, as "Keys" explains below.

1. **News.** Every ticker price is the result of the printed cards, each applied once, in the order
   that they were planted. Planting puts the chosen card at the end of the tape, and as the turn
   ends it's replaced from the deck. Nothing turns a card face down again, nothing but taking one
   back (12) changes a card on the tape, and the game closes only when all 40 have printed.
   - Only tested: that the deck's 60 cards all differ.
2. **Shares and money.** The shares held, for sale and set aside always make 40 of each company, and
   as many are set aside as are owed. A trade needs enough shares at the exchange and enough cash. A
   short sale, a purchase that leaves you holding that company, or a $3 peek also needs enough spare
   cash. No other shortage stops a move. A refusal names shares first, then cash, then spare cash,
   and changes nothing. Only the broker to move gains or loses shares or cash: just the shares in
   their trade, at the ticker's price, or the fee for a peek. After the bell no account changes.
3. **Fair computers.** A broker's seat, which is their view of the game, is the same whatever is in
   the deck, in rivals' hands or on face-down cards that they haven't seen. The computer to move is
   given just its own seat and one roll from 0 to 99, and the move that's played is the one that it
   chose. That move depends only on the roll, its hand, the ticker, the open record of turns and
   holdings, and the cards that it played or peeked at. It can't use a generator or any input.
   - Only tested: that the dice are left the same whatever the cards, and that it plays sensibly.
4. **Secrets.** The trading floor is always drawn from your seat. Until the tape has run out, nothing
   on the page depends on a card that's hidden from you. Nor does what you're asked or told after a
   key on your turn, or whether your move is refused.
   - Only tested: that the pauses give nothing away, and that nothing but the page is drawn. A test
     plays whole games beside a twin that has other hidden cards, on two sizes of terminal, and
     compares the screens at every key and move.
5. **The delay** is five turns, plus one for every six shares traded in the last four. Until the
   bell, a card stays face down through its planter's next turn.
6. **Reaching the bell.** A computer's move is always legal, and its turn never panics. Planting a
   card and then holding is never refused, and you can back out of a trade or a peek that you haven't
   made yet. Every move but a peek brings the bell nearer, unless you take it back (12). Skipping
   ahead always gets to your turn or the bell, and then to the chart. Nobody is ranked until the tape
   has run out.
   - Only tested: pausing, and the timer that paces the rivals when you don't skip ahead.
7. **The close.** The record has just the trades and peeks that were made, and calls a sale short
   just when it was of more than the broker held. The chart's history has each of a company's cards
   once, in order, with the turn that planted it, every peek at it, and the first turn that began
   with it printed. Its prices are the ticker's on each turn, and those of a tape that was on time.
   The standings list all four brokers from richest to poorest, by cash plus shares held less shares
   owed at the closing prices, and equal scores share a place.
   - Only tested: drawing all that, with its sentences, BLUFF marks and verdict.
8. **Past news.** The page is the same whatever is on any face-down card, even your own, or in any
   hand. A key that opens it, or is pressed there, leaves the game, the prompt and the rivals' dice
   as they were. New cards start with the first that was face down during your last finished turn.
   - Only tested: that rivals and the tape wait while it's open, which keys do what there, its lines
     and NEW marks, and the floor's count of the new cards that it leaves out.
9. **Vera** never buys a company on the turn that she plants bad news about it, or sells it on the
   turn that she plants good news.
   - Only tested: that the screens mark just such trades as BLUFF, and that she takes the best of
     her other trades.
10. **Arrows.** The arrow that's chosen for a price is ▲ if it's higher than during your last
    finished turn, ▼ if it's lower, and none if it's equal or you haven't finished a turn.
    - Only tested: that the floor draws that arrow by that price.
11. **Squeezes.** Only news can squeeze a broker or deepen a squeeze. However squeezed they are, the
    rules let them plant, hold, sell what they hold, and buy back what they have the cash for, even
    with none for sale.
    - Only tested: that the floor marks just the squeezed brokers, and shows your spare cash.
12. **Taking a card back.** You can do it from when you plant until you pay for a peek or your turn
    ends, and rivals never do. The tape, the hands and the deck are then as they were before you
    planted, no account changes, and you're asked for a card. Planting, `u` and planting again gives
    the same game, prompt and rivals' dice as planting your final choice at once.
    - Only tested: what the floor shows after `u`, that a half-chosen trade leaves no trace, and what
      `u` does while the game is paused.
13. **Too late.** A finished turn is never reopened. Once a turn has ended or has a paid peek, its
    card stays in its place on the tape. After a paid peek, `u`, `b`, `s` and `h` leave the game and
    the prompt as they were, and give a notice.
    - Only tested: what those notices say, and that they're shown.
14. **Your next card.** Nothing is drawn until a turn ends. Until yours has, no move makes your
    seat, and so the page (4), depend on the deck.
    - Only tested: that the planted card's place in your hand is blank until then.
15. **Quitting.** With a card on the tape and the chart not yet open, the game quits only for a `q`
    that answers its question. Ctrl-C and signals are handled by the terminal library.
    - Only tested: that only `q` asks the question, that it's shown at any size, that any other key
      calls it off, and that `q` and Ctrl-C do quit when they should.

**Keys.** Once a letter or a digit reaches a prompt, it makes at most one move, and only the one that
it stands for there. Of those keys, only `u` takes a card back. Enter trades the most that's allowed
without going from holding a company to owing it, or back. No prompt panics at a letter, a digit,
Enter or Esc. At the peek prompt, no key but a digit changes an account or adds a peek, so ending
your peeking is free.
- Only tested: that the key that you press is the one that reaches the prompt.
- Only tested: that the prompts let you make the trades and peeks that the rules allow, even when
  you're squeezed.

**A fresh deal.** `n` on the closing chart starts the game whose number the system has just drawn at
random from all million.
- Only tested: that nothing else deals a new game, and that the chart has the number to replay it.

## What else is only tested
- That the prompts offer the numbers that are allowed and say which sell short, and that a peek's
  number is the one shown on its card.
- That the floor shows a seat's cards, numbers and delay correctly, and that drawing never panics.
- Reading keys from the terminal, moving about the chart, resizing and signals. test/run.stet plays
  a whole game in the built program, where it takes a card back, sells short, scrolls past news,
  calls off quitting and deals again.

## Where things are
In src/, the rules are in `news`, `tape`, `market` and `game`, and `seat` hides what a broker may not
know. `estimate` and `rival` are the computer brokers. `app` turns keys into moves, and `view` shows
the pages that `floor`, `past_news`, `chart` (from `history`) and `rules_page` draw.
