// The state of the interface, and what each key does to it. This module knows nothing about the
// screen or the clock.
import random { Rng }
import ./estimate
import ./game { Game, HandSlot, Move, ends_with_peek }
import ./market { Broker, Lot, Side, Trade }
import ./news { Company }
import ./rival
import ./seat { Seat }

// What the game is waiting for.
pub type Prompt =
  | card
  | action
  | company(Side)
  | shares(Side, Company)
  | peek
  | rival(Broker)
  | bell
  | over
  | chart(Company, selected: Size)

// What the player has stopped the game for. `skipped` counts the cards of past news that they've
// scrolled past.
pub type Pause = rules(RulesPage) | quitting | news(skipped: Size)

pub table RulesPage | topic: Str {
  basics            | "the basics"
  short_selling     | "selling short and past news"
}

pub fn RulesPage.other(self) -> RulesPage {
  if self == :basics { :short_selling } else { :basics }
}

pub type App {
  pub readonly seed: Int,
  pub readonly game: Game,
  pub readonly prompt: Prompt = :card,
  pub readonly notice: Text = "",  // why the last key was refused
  pub pause: Pause? = none,
  rivals_rng: Rng,
}
  // The prompt always asks for what the game is waiting for, from the broker whose turn it is.
  claim match @prompt {
    :card => @game.to_move() == :you and @game.phase == :planting
    :action | :company(_) | :shares(_, _) | :peek =>
      @game.to_move() == :you and @game.phase == :dealing
    :rival(broker) => @game.to_move() == broker and broker != :you
    :bell => @game.phase == :running_out
    :over | :chart(_, _) => @game.phase == :closed
  }
  // It only offers a trade before any peek, and asks how many shares only if one would go through.
  claim if @prompt is :action | :company(_) | :shares(_, _) { not ends_with_peek(@game.turns) }
  claim if @prompt is :shares(side, company) {
    @game.allows(:trade(Trade { side, company, shares: 1 }))
  }
  // **Vera plays it straight.** No turn of hers has what the screens mark as a bluff.
  claim every number, turn in @game.turns {
    if number % 4 == Int(Broker.vera) and turn.trade is some(trade) {
      estimate.tell(@game.tape.cards[number], trade) != :bluff
    }
  }

// The rivals' dice are a stream apart from the shuffle's.
pub fn App.new(seed: Int) -> App {
  App { seed, game: Game.new(seed), rivals_rng: random.stream(seed, 1) }
}

// Fresh games have numbers that are short enough to write down.
const seed_count = 1_000_000

pub fn App.fresh() -> App { App.new(Random.below(seed_count)) }

pub fn App.seat(self) -> Seat { Seat.of(@game, :you) }

// The seed and the rivals' dice may differ too, since either would give the deal away.
pub spec fn differ_only_in_secrets(a: App, b: App) -> Bool {
  seat.differ_only_in_secrets(a.game, b.game, :you)
    and a.prompt == b.prompt
    and a.notice == b.notice
    and a.pause == b.pause
}

pub spec fn differ_only_in_pause(a: App, b: App) -> Bool {
  identical(a, App { ..b, pause: a.pause })
}

// Whether the game goes on by itself, through `advance`.
pub fn App.is_waiting(self) -> Bool { @pause is none and @prompt is :rival(_) | :bell | :over }

// Makes one move for a rival, prints one card after the bell, or opens the chart.
pub fn App.advance(edit self) {
  // **Only legal moves.** A rival's move is never refused, so the panic below isn't reached.
  claim Game.play never failed
  claim never panics

  // **No cheating.** The rival to move is asked once, with just their own seat and a roll of the
  // dice, and the move that's played is their answer.
  claim before rival.roll(dice) { identical(dice, old @rivals_rng) }
  claim before rival.choose_move(seat, luck) {
    (old @game).to_move() is some(broker)
      and seat == Seat.of(old @game, broker)
      and rival.roll returned luck
  }

  claim rival.choose_move.calls.size <= 1
  claim before Game.play(_, move) { rival.choose_move returned move }

  match @prompt {
    :rival(broker) => {
      move = rival.choose_move(Seat.of(@game, broker), rival.roll(edit @rivals_rng))
      @game.play(move) catch refusal { panic("{broker.title} tried an illegal move: {refusal}") }
    }
    :bell => @game.run_out_one()
    :over => return @show_chart(:zeppelin)
    else => return
  }

  @prompt = next_prompt(@game)
}

fn next_prompt(state: Game) -> Prompt {
  match state.to_move() {
    some(:you) => if state.phase == :planting { :card } else { :action }
    some(broker) => :rival(broker)
    none => if state.phase == :closed { :over } else { :bell }
  }
}

// A key that means nothing at this prompt is ignored.
pub fn App.press(edit self, key: Char) {
  claim never panics

  // **The player can always finish a turn,** whatever they own.
  claim if old @prompt == :card and key is '1'..='3' { @prompt == :action }
  claim if old @prompt == :action and key == 'h' { @prompt == :rival(:vera) }

  // **No move by mistake.** A key makes at most one move, and it's the one that the key stands for.
  spec digit = Int(key) - Int('0')
  claim Game.play.calls.size <= 1
  claim before Game.play(_, move) {
    match move {
      :plant(slot) => old @prompt == :card and slot == digit - 1
      :trade(trade) => old @prompt == :shares(trade.side, trade.company) and trade.shares == digit
      :peek(position) => old @prompt == :peek
        and (old self).seat().evidence.rival_positions().get(digit - 1) == position
      :end_turn => old @prompt == :action and key is 'h' | 'H'
    }
  }

  claim if old @prompt is :shares(_, _) and key is '1'..='9' { Game.play called }
  claim if old @prompt == :action and @prompt is :company(side) {
    if side == :buy { key is 'b' | 'B' } else { key is 's' | 'S' }
  }

  claim if old @prompt is :company(side) and @prompt is :shares(chosen, company) {
    chosen == side and Int(company) == digit - 1
  }

  // **Only u takes a card back,** and it does so from any prompt between planting and a paid peek.
  spec takes_back = key is 'u' | 'U'
    and (old @game).phase == :dealing
    and (old @game).to_move() == :you
    and not ends_with_peek(old @game.turns)
  claim Game.take_back.calls.size == if takes_back { 1 } else { 0 }
  claim if takes_back {
    @prompt == :card and @notice.is_empty() and identical(@rivals_rng, old @rivals_rng)
  }

  claim if key is 'u' | 'U' and not takes_back { @game == old @game and @prompt == old @prompt }

  // **Too late, and told so.** After a paid peek only a digit does anything, and the letters that
  // would have taken the card back, traded or held get a notice.
  claim if old @prompt == :peek and ends_with_peek(old @game.turns) and key is not '1'..='9' {
    @game == old @game
      and @prompt == :peek
      and @notice.is_empty() == (key is not 'u' | 'U' | 'b' | 'B' | 's' | 'S' | 'h' | 'H')
  }

  @notice.clear()
  if key.to_digit(10) is some(digit) { return @press_digit(Int(digit)) }
  match (@prompt, key.lower_ascii()) {
    (:action, 'b') => @prompt = :company(:buy)
    (:action, 's') => @prompt = :company(:sell)
    (:action, 'p') => @begin_peeking()
    (:action, 'h') => @play(:end_turn)
    (:peek, 'u') if @seat().has_peeked() =>
      @notice = "It's too late to take your card back, since you've paid for a peek."
    (:peek, 'b' | 's' | 'h') if @seat().has_peeked() =>
      @notice = "You can only peek again, or end your turn with Enter."
    (:action | :company(_) | :shares(_, _) | :peek, 'u') => @take_back()
    else => {}
  }
}

fn App.press_digit(edit self, digit: Size) {
  match @prompt {
    :card => if HandSlot.of(digit - 1) is some(slot) { @play(:plant(slot)) }
    :company(side) => if Company.all.get(digit - 1) is some(company) { @choose(side, company) }
    :shares(side, company) => if Lot.of(digit) is some(shares) {
      @play(:trade(Trade { side, company, shares }))
    }
    :peek => if @seat().evidence.rival_positions().get(digit - 1) is some(position) {
      @play(:peek(position))
    }
    :chart(_, _) => if Company.all.get(digit - 1) is some(company) { @show_chart(company) }
    :action | :rival(_) | :bell | :over => {}
  }
}

fn App.show_chart(edit self, company: Company) {
  proved require @game.phase == :closed

  @prompt = :chart(company, 0)
}

// Moves the chart along by this many companies, going round at either end.
pub fn App.turn_chart(edit self, step: Int) {
  :chart(company, _) = @prompt else return
  @show_chart(Company.all[(Int(company) + step).floor_mod(Company.all.size)])
}

// Moves the chart's selection along by this many cards, stopping at either end.
pub fn App.select_card(edit self, step: Int) {
  :chart(company, selected) = @prompt else return
  if 0 <= selected + step < @game.tape.cards.count(card => card.company == company) {
    @prompt = :chart(company, selected + step)
  }
}

// Enter trades as many shares as it can without passing zero, finishes peeking, or hurries the
// others along.
pub fn App.confirm(edit self) {
  claim never panics
  claim terminates

  // **The rivals always finish,** and so does the tape.
  claim if old @prompt is :rival(_) {
    @prompt is :card | :bell and @game.half_turns_left() < (old @game).half_turns_left()
  }

  claim if old @prompt == :bell { @prompt == :over }
  claim if old @prompt == :over { @prompt is :chart(_, _) }

  // Enter is never refused, and no hidden card decides what the player is asked next.
  claim @notice.is_empty()
  claim if old @prompt is :card | :action | :company(_) { @prompt == old @prompt }
  claim if old @prompt is :shares(_, _) { @prompt == :rival(:vera) }
  claim if old @prompt == :peek {
    @prompt == if ends_with_peek(old @game.turns) { :rival(:vera) } else { :action }
  }

  // **Enter stops at zero,** so it never turns shares held into shares owed, or the other way
  // round.
  claim if old @prompt is :shares(side, company) {
    @game.market.holding(:you, company)
      == (old @game).market.holding(:you, company)
        + side.sign * (old self).seat().most_stopping_at_zero(side, company)
  }

  @notice.clear()
  match @prompt {
    :shares(side, company) => @press_digit(@seat().most_stopping_at_zero(side, company))
    :peek => if @seat().has_peeked() { @play(:end_turn) } else { @prompt = :action }
    :rival(_) => while @prompt is :rival(_) {
      decreases (@game.half_turns_left(), @game.market.cash(@game.to_move() else :you))

      @advance()
    }
    :bell => while @prompt is :bell {
      decreases @game.tape.face_down()

      @advance()
    }
    :over => @advance()
    :card | :action | :company(_) | :chart(_, _) => {}
  }
}

// Steps back from a choice that hasn't been acted on yet.
pub fn App.go_back(edit self) {
  claim never panics

  // No prompt is a dead end, and no hidden card decides what the player is asked next.
  claim @notice.is_empty()
  claim @prompt == match old @prompt {
    :shares(side, _) => :company(side)
    :company(_) => :action
    :peek => if ends_with_peek(old @game.turns) { :rival(:vera) } else { :action }
    else => old @prompt
  }

  @notice.clear()
  match @prompt {
    :company(_) => @prompt = :action
    :shares(side, _) => @prompt = :company(side)
    :peek => @confirm()
    :card | :action | :rival(_) | :bell | :over | :chart(_, _) => {}
  }
}

fn App.take_back(edit self) {
  proved require @game.phase == :dealing
    and @game.to_move() == :you
    and not ends_with_peek(@game.turns)

  @game.take_back()
  @prompt = :card
}

fn App.choose(edit self, side: Side, company: Company) {
  proved require @prompt is :company(_)

  one_share = Trade { side, company, shares: 1 }
  match @game.market.shortage(:you, one_share, @game.tape.prices) {
    some(shortage) => @notice = shortage.message
    none => @prompt = :shares(side, company)
  }
}

fn App.begin_peeking(edit self) {
  proved require @prompt == :action

  evidence = @seat().evidence
  if evidence.rival_positions().is_empty() {
    @notice = "No rival has a card on the tape yet."
  } else {
    @prompt = :peek
  }
}

fn App.play(edit self, move: Move) {
  // No key moves for a rival.
  proved require @game.to_move() == :you
  proved require move is not :peek(_) or @prompt == :peek

  // The notice has just the reason for the refusal, which doesn't depend on any card.
  claim every Game.play(_, _) failed refusal { @notice == refusal.message() }
  claim if (old @game).allows(move) { @notice == old @notice }

  @game.play(move) catch refusal {
    @notice = refusal.message()
    return
  }

  if move is not :peek(_) { @prompt = next_prompt(@game) }
}
