# The Tape Runs Late

The Tape Runs Late is a trading card game for the terminal. You and three computer brokers, Vera,
Otto and Finn, trade shares in three imaginary companies while the price ticker runs several turns
behind the news.

On your turn you put a news card face down on the ticker tape. Then you buy, sell, pay $3 to peek at
a rival's card, or hold. Cards print 5 to 11 turns later, depending on how heavy the trading is, and
until then everyone trades at the old price. Your rivals watch your trades for signs of what you
planted, so it can pay to bluff. After ten rounds the bell rings and the tape runs out. The richest
broker wins, and a chart shows who knew what when.

If you sell more than you hold, you're selling short, and you owe the rest. Your spare cash is your
cash, less twice the ticker value of what you owe. If news pushes that below zero you're squeezed,
and can't sell short, peek or buy shares to hold. What you still owe at the bell counts against you.

## Building and playing
You need Stet, and a UTF-8 terminal of at least 80 by 24. Run these commands in this folder:

    stet build
    tmp/main --seed 7

That deals game 7. Leave out `--seed 7` for a fresh deal. A game's number is shown above its closing
chart, so that you can play it again. Games aren't saved.

The game opens on the first of two pages of rules. To play your first turn of game 7:

1. Press Enter to leave the rules.
2. Press `2` to plant your second card, which will raise Zenith Zeppelin (ZEP) by $12.
3. Press `b`, `1` and `9` to buy 9 ZEP while they still cost $50.
4. Wait a few seconds for your rivals, who each plant a card and trade.

The screen then looks like this. Only you can see your card, but everyone saw what you bought.

```
 THE TAPE RUNS LATE              Round 2 of 10   t past news   ? rules   q quit
                      Ticker  You know  For sale    You    Vera    Otto    Finn
 ZEP Zenith Zeppelin     $50       +12        11     14       5       5       5
 PKL Peerless Pickle     $50         ·        21      5       5       5      -4
 RAD Rialto Radio        $50         ·         2      5      14      14       5
                                           Cash     $50     $50     $50    $950
                            Worth at the ticker  $1,250  $1,250  $1,250  $1,250
─ The tape runs 11 turns late · oldest first, above each turn's trade ──────────
   ╭You─╮╭Vera╮╭Otto╮╭Finn╮
 ◀ │ZEP ││░░░░││░░░░││░░░░│
   │+12 ││░░░░││░░░░││░░░░│
   ╰────╯╰────╯╰────╯╰────╯
    buy   buy   buy   short
    9 ZEP 9 RAD 9 RAD 9 PKL
─ Just printed · newest first ──────────────────────────────────────────────────
     Nothing yet.


─ Your hand ────────────────────────────────────────────────────────────────────
  1  RAD  +3  Portable set weighs just forty pounds
  2  RAD  -4  Orchestra walks out in mid-waltz
  3  RAD  +6  Soap maker sponsors the whole afternoon
 Your turn. Which card goes on the tape?
  1-3  plant a card
```

The last line of the screen always lists the keys that you need next.

| Key | What it does |
|-|-|
| `1` to `9` | A digit chooses a card, a company or a number of shares. |
| `b` `s` `p` `h` | These buy, sell, peek and hold. `s` also sells short, and `b` buys back. |
| Enter or Space | It trades the most that you can, but stops at zero if you're selling what you hold or buying what you owe. It also ends your peeking, or skips the wait for your rivals. |
| Esc or Backspace | It steps back from a trade that you haven't made yet. |
| `u` | It takes back the card that you've just planted, until you pay for a peek or your turn ends. |
| `t` | It opens or closes the page of past news, which Up and Down scroll. NEW marks what has printed since your last turn. |
| Arrows, Tab, `n` | On the closing chart, Left, Right and Tab choose a company, Up and Down choose a card, and `n` deals a fresh game. |
| `?` | It shows the rules, whose pages Left and Right turn. |
| `q` | It quits, but asks first if a game is under way. Ctrl-C always quits at once. |

## What is proved, and what is only tested
`stet prove --thorough` checks the proofs, which cover every deal and every way to play it.
`stet test --thorough --scripts` runs the tests, which try only some.

**News counts once, in order.** It's proved that every price is the result of the printed cards,
each applied once in the order that they were planted, and that the game closes only when all 40
have printed. The delay is five turns, plus one for every six shares traded in the last four, so
until the bell a card stays face down through its planter's next turn. That the deck's 60 cards all
differ is only tested.

**Shares and money add up.** It's proved that each company always has 40 shares, and that only the
broker to move gains or loses anything: the shares in their trade at the ticker's price, or the fee
for a peek. The only shortages that stop a move are of shares at the exchange, cash and spare cash.
A refusal names the first of those that's lacking, and changes nothing. Only news can squeeze a
broker, who may still plant, hold, sell what they hold and buy back what they can pay for. That the
prompts offer all that the rules allow is only tested.

**The computers play fair.** It's proved that a rival's move is legal, and depends only on one roll
of the dice, their hand, what's public, and the cards that they played or peeked at. Vera never
trades against the card that she has just planted. It's only tested that the dice carry no trace of
the cards, and that the rivals play sensibly.

**The screen keeps secrets.** It's proved that until the tape has run out, nothing on the page
depends on a card that's hidden from you, or on the card that you're about to draw. Nor does what
you're asked or told after a key on your turn. The page of past news depends on no face-down card,
and reading it changes nothing in the game. It's only tested that the pauses give nothing away, and
that nothing but the page is drawn.

**A key does what it says.** It's proved that a letter or a digit that reaches a prompt makes at
most one move, and only the one that it stands for. Enter stops at zero, and ending your peeking is
free. Planting, pressing `u` and planting again gives the same game as planting your final choice at
once, and a card stays on the tape once you've paid for a peek or your turn has ended. A game that's
under way quits only for a `q` that answers its question, though Ctrl-C is left to the terminal
library. `n` on the chart deals a game that's drawn at random from all million. It's only tested
that each key reaches the right prompt or page, that `u` leaves no trace of a half-chosen trade,
that nothing but `n` deals again, that the notices and the question are shown, and that `q` and
Ctrl-C do quit.

**The game ends, and its result is true.** It's proved that you can always finish a turn, and that
skipping ahead always gets to your next turn or the bell, and then to the chart. The standings rank
the brokers by their cash, plus what they hold and less what they owe at the closing prices, and
equal scores share a place. The history behind the chart has every card, peek and price as it
happened. The timer that paces the rivals, and pausing it, are only tested.

**Drawing is only tested.** It's proved that the right arrow is chosen for each price, and which
cards count as new, but not that they or any other figures and marks are put in the right places, or
that drawing never panics. Reading the terminal, resizing and signals are only tested too.

## Where things are
The program is in src/, where a .tests file tests the module of the same name. The tests in
src/features/ press keys and read the screen, with a file for each feature. What the tests share is
in src/helpers/.

| Files | What they have |
|-|-|
| `news`, `tape`, `market`, `game` | These are the rules of play. |
| `seat` | A seat is the game as one broker may see it. |
| `estimate`, `rival` | These are the computer brokers. |
| `app` | It knows what the player is being asked, and turns their answers into moves. |
| `main`, `view` | These take over the terminal, choose the page and pace the rivals. |
| `keyboard` | It says what each key does on each screen. |
| `floor`, `past_news`, `chart`, `rules_page`, `too_small` | Each draws a whole page, with helpers from `look`. The floor's prompts are worded in `prompts`, and the chart's facts come from `history`. |
| `lemmas` | It has the proofs that play several moves. Every other claim is beside its code. |

test/run.stet plays a whole game in the built program. SPEC.md is the owner's brief, and NOTES.md has
the rules that must always hold, and the finer ones that this page leaves out.
