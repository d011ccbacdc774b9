# Reviews

## 2027-01-06, at e02fc5f
**No bug found.**

### What I tried, in the built program
- Games 0 to 999 with random trades, peeks and 9,933 take-backs, beside a separate model of the rules
  that read only the screens. It checked prices, arrows, accounts, squeezes, the delay, the numbers
  offered, which cards show their faces, past news, BLUFF marks, the standings and each card's row on
  the chart. The games reached $1 prices, the longest delay, and squeezes of all four brokers.
- Each of those games again without `u`, with all its keys sent at once. It closed on the same page.
- `u` after a paid peek, held down on rivals' turns, and straight after Esc. Pasted text, non-ASCII
  digits and broken UTF-8. Terminals from 0 by 0 to 500 by 200, the largest and smallest seeds, piped
  input, and SIGHUP, SIGINT and SIGTERM.

### For the owner to decide
NOTES.md gives the rule behind each of these, but they could hurt a player. All are in game 7.

1. **`u` after a peek returns to peeking, where a trade's keys cost money.** Play `1` `h` Enter, and
   then `1` `p` `3` `u` `2`. Typing `b` `1` `2` to buy 2 ZEP now buys two more peeks, for $6. Nothing
   says that `b` was ignored, and `h` is ignored too.
2. **`u` gives you two advantages over the rivals.** In that same turn you choose your card after
   seeing Vera's RAD +12, which is the open question in NOTES.md. And in round 1, `1` `u` shows for
   free that you'll draw RAD -4.
3. **One `q` loses a game if the terminal is too small.** In round 9, narrow it to 79 columns and
   press `q`. It quits without asking, and the game's number is never shown, so you can't replay it.
4. **One `n` loses the closing chart,** with the game's number, and there's no way back.

### What's called proved
In a scratch copy, `stet prove` passed with all four of these slips in place. README.md now names
each gap.

| Slip | Do the tests catch it? |
|-|-|
| Enter or Esc buys one more peek as it ends your peeking | **No** |
| A squeezed player can't choose a company, and so can't sell or buy back | Yes |
| `n` deals a new game when you're asked for a card | Yes |
| Backspace takes your card back | Yes |
