import ./game { Move }
import ./market { Side, Trade }
import ./helpers/wording { deed_on, is_short_sale, names, with_sign }
import ./helpers/scripted { attempt, buy, hold_for, positions_of, sell, take_turn }

fn floor_text(state: Game, is_peeking: Bool = false) -> Text {
  prompt: Prompt = if is_peeking { :peek } else { :card }
  draw(Seat.of(state, :you), prompt, "", is_quitting: false).text()
}

fn busy_game() -> Game {
  var state = Game.new(1)
  hold_for(edit state, 1)
  take_turn(edit state, [:trade(buy(4, :radio))])
  take_turn(edit state, [:peek(0), :end_turn])
  take_turn(edit state, [:trade(sell(5, :pickle))])
  hold_for(edit state, 4)
  take_turn(edit state, [:peek(6)])
  state
}

test "the floor shows the board, the tape, the news and the hand" {
  expected = """
                          Ticker  You know  For sale    You    Vera    Otto    Finn
     ZEP Zenith Zeppelin     $47▼        ·        20      5       5       5       5
     PKL Peerless Pickle     $53▲       -5        25      5       5       5       0
     RAD Rialto Radio        $53▲       -4        16      5       9       5       5
                                               Cash    $497    $300    $497    $750
                                Worth at the ticker  $1,262  $1,277  $1,262  $1,250
    ─ The tape runs 5 turns late · oldest first, above each turn's trade ───────────
       ╭Finn╮╭You─╮╭Vera╮╭Otto╮╭Finn╮╭You─╮
     ◀ │ 4  ││RAD ││ 3  ││PKL ││ 1  ││RAD │
       │░░░░││+4  ││░░░░││-5  ││░░░░││-8  │
       ╰────╯╰────╯╰────╯╰Y───╯╰────╯╰────╯
        sell  hold  hold  hold  hold  peek
        5 PKL
    ─ Just printed · newest first ──────────────────────────────────────────────────
         ZEP  -3  Ballast dropped on a garden party        Otto peeked
         PKL  +3  Blue ribbon at the state fair            Vera bought 4 RAD
         RAD  +3  Portable set weighs just forty pounds    You held
    ─ Your hand ────────────────────────────────────────────────────────────────────

         PKL  +7  Record cucumber harvest in Ohio
         PKL  -8  Founder forgets the secret recipe
    """
  expect floor_text(busy_game(), is_peeking: true).lines()[1..22].join("\n") == expected
}

test "the longest tape fits, and each rival card on it has a key" {
  var state = Game.new(1)
  for side in [Side.buy, Side.sell, Side.buy] {
    for company in [Company.zeppelin, Company.pickle, Company.radio, Company.zeppelin] {
      take_turn(edit state, [:trade(Trade { side, company, shares: 9 })])
    }
  }

  state.play(:plant(0))
  faces = floor_text(state, is_peeking: true).lines()[tape_row + 2]
  expect state.tape.face_down() == 12 and faces.count("│") == 24 and faces.contains("│ 9  │")
}

test "the tape shows one face for each card that the player has seen" (
  seed: Int,
  moves: List<Move>,
) {
  var state = Game.new(seed)
  for move in moves { attempt(edit state, move) }
  faces = floor_text(state).lines()[tape_row + 2]
  seen =
    List.filled_by(state.turns.size, at => at >= state.tape.printed and state.has_seen(:you, at))
  expect Company.all.sum(company => faces.count(company.symbol)) == seen.count(is_seen => is_seen)
  expect faces.count("│") == 2 * state.tape.face_down()
}

test "the board and the delay are right before every move of a game" {
  for state in positions_of(each(1..=3)) {
    now = state.current_turn() else break
    text = floor_text(state)
    lines = text.lines()
    volume = state.turns[max(now - 4, 0)..now].sum(turn => if turn.trade is some(trade) {
      Int(trade.shares)
    } else {
      0
    })

    expect lines[tape_row].contains("runs {5 + volume / 6} turns late")
    for index, price in state.tape.prices {
      row = lines[board_row + 1 + index]
      holdings = state.market.accounts.map(account => "{account.shares[index]}").join(" ")
      expect row.contains(" ${price}")
      expect row.words().list().last_items(5).join(" ")
        == "{state.market.for_sale[index]} {holdings}"
    }

    cash = state.market.accounts.map(account => "${account.cash.with_commas()}").join(" ")
    spare = state.market.accounts.map(account => {
      account.cash + 2 * [0, 1, 2].sum(at => min(account.shares[at], 0) * state.tape.prices[at])
    })

    owes = state.market.accounts[0].shares.any(holding => holding < 0)
    note: Text = if owes { "Your spare cash {dollars(spare[0])} " } else { "" }
    expect lines[board_row + 4].words().list().join(" ") == "{note}Cash {cash}"
    for at, name in names {
      expect lines[board_row].contains("{name}!") == (spare[at] < 0)
    }

    expect text.contains("! means squeezed") == spare.any(amount => amount < 0)
  }
}

// The six rows of the nth card on the tape and of the deed below it, without their borders.
fn card_rows(lines: [Str], nth: Int) -> List<Text> {
  lines[tape_row + 1..tape_row + 7].map(line => {
    cells = line.pad_end(80).char_list()[4 + 6 * nth..9 + 6 * nth]
    "{cells.filter(cell => cell.utf8_size() == 1).map(cell => "{cell}").join("").trim()}"
  })
}

test "each card on the tape shows its planter, its peekers, its turn's deed and any face that's known" {
  for state in positions_of(each(1..=3)) {
    text = floor_text(state)
    lines = text.lines()
    for position in state.tape.printed..state.turns.size {
      (card, turn) = (state.tape.cards[position], state.turns[position])
      [planter, symbol, change, peekers, deed, lot] =
        card_rows(lines, position - state.tape.printed) else panic("it has six rows")
      expect planter == names[position % 4]
      if state.has_seen(:you, position) {
        expect symbol == card.company.symbol and change == with_sign(card.change)
      } else {
        expect symbol == "" and change == ""
      }

      for broker in Broker.all {
        expect peekers.contains(broker.initial) == (state.peeked_on(broker, position) is not none)
      }

      if turn.trade is some(trade) {
        expect deed == if is_short_sale(state, position) { "short" } else { trade.side.name }
        expect lot == "{trade.shares} {trade.company.symbol}"
      } else if not turn.peeks.is_empty() {
        expect deed == "peek" and lot == ""
      } else {
        expect deed == (if state.current_turn() == position { "" } else { "hold" }) and lot == ""
      }
    }
  }
}

test "what you know, each broker's worth, the latest news and the hand are right all game" {
  for state in positions_of(each(1..=3)) {
    text = floor_text(state)
    lines = text.lines()
    var known = [0; 3]
    for position in state.tape.printed..state.turns.size {
      card = state.tape.cards[position]
      if state.has_seen(:you, position) { known[Int(card.company)] += card.change }
    }

    for index, total in known {
      shown: Text = if total == 0 { "·" } else { with_sign(total) }
      expect lines[board_row + 1 + index].words().get(4) == shown
    }

    worths = state.market.accounts.map(account => {
      worth = account.cash + [0, 1, 2].sum(at => account.shares[at] * state.tape.prices[at])
      "${worth.with_commas()}"
    })

    expect lines[board_row + 5].words().list().last_items(4).join(" ") == worths.join(" ")
    for age in 0..min(state.tape.printed, 3) {
      position = state.tape.printed - 1 - age
      row = lines[news_row + 1 + age]
      expect shows_card(row, state.tape.cards[position])
      expect row.ends_with(" {names[position % 4]} {deed_on(state, position)}")
    }

    for slot, place in state.hands[0] {
      row = lines[hand_row + 1 + slot]
      expect match place {
        some(card) => shows_card(row, card) and not state.tape.cards.has(card)
        none => row.is_blank() and state.phase == :dealing and state.to_move() == :you
      }
    }
  }
}

fn shows_card(row: Str, card: Card) -> Bool {
  row.words()
    .list()
    .join(" ")
    .contains("{card.company.symbol} {with_sign(card.change)} {card.headline()}")
}
