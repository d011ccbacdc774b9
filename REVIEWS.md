# Reviews

## 2027-01-06, at e02fc5f
**No bug found.**

### What I tried, in the built program
- Games 0 to 999 with random trades, peeks and 9,933 take-backs, beside a separate model of the rules
  that read only the screens. It checked prices, arrows, accounts, squeezes, the delay, the numbers
  offered, which cards show their faces, past news, BLUFF marks, the standings and each card's row on
  the chart. The games reached $1 prices, the longest delay, and squeezes of all four brokers.
- Each of those games again without `u`, with all its keys sent at once. It closed on the same page.
- `u` after a paid peek, held down on rivals' turns, and straight after Esc. Pasted text, non-ASCII
  digits and broken UTF-8. Terminals from 0 by 0 to 500 by 200, the largest and smallest seeds, piped
  input, and SIGHUP, SIGINT and SIGTERM.

### For the owner to decide
NOTES.md gives the rule behind each of these, but they could hurt a player. All are in game 7.

1. **`u` after a peek returns to peeking, where a trade's keys cost money.** Play `1` `h` Enter, and
   then `1` `p` `3` `u` `2`. Typing `b` `1` `2` to buy 2 ZEP now buys two more peeks, for $6. Nothing
   says that `b` was ignored, and `h` is ignored too.
2. **`u` gives you two advantages over the rivals.** In that same turn you choose your card after
   seeing Vera's RAD +12, which is the open question in NOTES.md. And in round 1, `1` `u` shows for
   free that you'll draw RAD -4.
3. **One `q` loses a game if the terminal is too small.** In round 9, narrow it to 79 columns and
   press `q`. It quits without asking, and the game's number is never shown, so you can't replay it.
4. **One `n` loses the closing chart,** with the game's number, and there's no way back.

### What's called proved
In a scratch copy, `stet prove` passed with all four of these slips in place. README.md now names
each gap.

| Slip | Do the tests catch it? |
|-|-|
| Enter or Esc buys one more peek as it ends your peeking | **No** |
| A squeezed player can't choose a company, and so can't sell or buy back | Yes |
| `n` deals a new game when you're asked for a card | Yes |
| Backspace takes your card back | Yes |

## 2027-01-07, at edb08a3
**No bug found.** I looked where the last review didn't, and didn't go over what's called proved.

### What I tried, in the built program
- 1,800 games of random play, dealt fresh or by `n`, on terminals 24 to 40 rows high. Each was
  replayed by `--seed` with the number on its chart, and closed on the same page.
- Each of their charts: the price line, the on-time dots, the dollar labels, every card's sentence,
  and scrolling through as many as 19 cards. Four games ended in a tie for first.
- Every rival's trade in them, against a search of all legal trades that used only what that rival
  knew. Each was the best one or a deliberate bluff, and no rival passed up a trade that met their
  standard. The search took its weights from the code, and I didn't check their choice of card.
- A whole game at the rivals' own pace, which closed as it does when skipped. Holding a key during
  their turns, and pausing them with `t`, `?`, `q`, a small terminal and SIGSTOP.
- Ctrl-Z with `bg`, `fg` and a resize, and closing the terminal with SIGHUP ignored. Function keys,
  mouse reports, terminal replies, kitty's key codes, NO_COLOR, other values of TERM, bad options,
  and peeking at the ninth card of the longest tape.

### For the owner to decide
The last review's four points are still open. These are new, and all but the last are in game 7.

1. **After a replay, `n` usually deals a game whose cards you've seen.** NOTES.md says that it "may".
   In 100 replays with random moves, it dealt only 8 different games, and 55 times it was game
   304331. `1` `h`, `2` `h` or `3` `h` in all ten rounds each lead to that one.
2. **One `q` can lose the result before you've seen it.** Play `1` `h` Enter ten times, then Enter
   `t` `q`. Once the last card has printed, `q` quits without asking, though the standings, the chart
   and the game's number haven't been shown. Without `t`, that lasts only 0.7 seconds.
3. **Backspace or Esc after a peek ends your turn, and with it `u`.** Play `1` `h` Enter, and then
   `1` `p` `1` Backspace. Elsewhere those keys step back, and the line of keys names only Enter.
4. **Otto and Finn bluff with their last dollars.** NOTES.md says that a rival who's low on money
   leans away from buying more, but a bluff takes no account of that. In game 10, play `1` `h` twice.
   In round 2 Finn plants RAD -10, and spends his last $50 on a sixth RAD.
