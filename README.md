# The Tape Runs Late

A trading card game for the terminal, against three computer brokers. On your turn you put a news
card face down on the ticker tape, and then buy, sell, pay to peek, or hold. Cards print 5 to 11
turns later, depending on how heavy the trading is, and until then everyone trades at the old price.
After ten rounds the tape runs out, the richest broker wins, and a chart shows who knew what when.

    stet build
    tmp/main              # a fresh deal
    tmp/main --seed 7     # game 7, whose number is shown above the closing chart

It needs a UTF-8 terminal of at least 80 by 24, and opens on a page of rules. The last line of the
screen lists the keys that you need next.

| Key | What it does |
|-|-|
| `1` to `9` | Chooses a card, a company or a number of shares |
| `b` `s` `p` `h` | Buy, sell, peek or hold. So `2` `b` `1` `9` plants your second card and buys 9 ZEP |
| Enter or Space | Trades the most that you can, ends your peeking, or skips the wait for rivals |
| Esc or Backspace | Steps back from a trade that you haven't made yet |
| Arrows, `n` | On the closing chart, choose a company or a card, or deal a new game |
| `?` `q` | Rules, and quit |

## What's proved
- Every ticker price is the result of the printed cards, each applied once, in the order that they
  were planted. Planting adds the chosen card at the end, no move changes a card on the tape, and
  the game closes only when all 40 have printed. Nobody is ranked before then.
- The brokers and the exchange always hold 40 shares of each company between them, and nobody's cash
  or shares go below zero. Only the broker to move pays or is paid, at the ticker's price or the fee
  for a peek.
- A price estimate depends only on the ticker, the open record of turns, and the cards that the
  broker played or peeked at. The record has only the trades and peeks that were really made.
- A broker's seat, which is their view of the game, is the same whatever is in the deck, in rivals'
  hands or on face-down cards that they haven't seen.
- The delay is five turns, plus one for every six shares traded in the last four. Until the bell, a
  card stays face down through its planter's next turn.
- Planting a card, and then holding, is never refused.

## What's only tested
- That the trading screen and each computer broker are given the right seat, and that the screen
  shows it correctly.
- That computers make only legal moves, so that a game reaches the bell, and that they play sensibly.
- The standings and the closing chart. The chart's history is compared with what each seat showed on
  every turn of generated games.
- The keys, resizing and signals, and that nothing crashes. test/run.stet plays a whole game in the
  built program.

## Where things are
In src/, the rules are in `news`, `tape`, `market` and `game`, and `seat` hides what a broker may not
know. `estimate` and `rival` are the computer brokers. `app` turns keys into moves, and `view` shows
the pages that `floor`, `chart` (from `history`) and `rules_page` draw.
