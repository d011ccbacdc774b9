// What each key does on each screen. The answers to a prompt are passed on to the app.
import extra/term_ui as ui
import extra/tui { Key, Mods }
import ./app { App, RulesPage }
import ./game { Game }
import ./past_news

// `fits` says whether the terminal is large enough for the game. It returns false for a key that's
// left to the terminal library, such as Ctrl-C.
pub fn handle_key(edit state: App, key: Key, mods: Mods, fits: Bool) -> Bool {
  // **No game is lost to one key.** From the first card until the chart, only a q that answers the
  // question quits.
  claim before ui.quit() {
    key is :char('q' | 'Q')
      and (old state.pause == :quitting
        or (old state.game).tape.cards.is_empty()
        or old state.prompt is :chart(_, _))
  }

  // **A fresh deal.** n on the chart starts the game whose number Random has just drawn from all
  // million, so no earlier game has a say in it.
  spec deals_again = key is :char('n' | 'N')
    and mods == :plain
    and fits
    and old state.pause is none
    and old state.prompt is :chart(_, _)
  claim if deals_again {
    last Random.below(1_000_000) returned number and identical(state, App.new(number))
  }

  // **Only a card's number buys a peek.** No other key at that prompt changes an account or adds to
  // the record, so ending your peeking is free.
  claim if old state.prompt == :peek and key is not :char('1'..='9') {
    costs_nothing(old state.game, state.game)
  }

  // **Reading is free.** A key that opens past news, or is pressed there, changes only the pause.
  claim if old state.pause is :news(_) or state.pause is :news(_) {
    app.differ_only_in_pause(state, old state)
  }

  // Some terminals send Backspace as Ctrl-H.
  if key == :char('h') and mods == :ctrl { return handle_key(edit state, :backspace, :plain, fits) }

  // A key with a modifier calls off quitting, like any other, and does nothing else here.
  if mods != :plain {
    if state.pause == :quitting { state.pause = none }
    return false
  }

  match state.pause {
    _ if key is :char('q' | 'Q') => quit_or_ask(edit state)
    some(:quitting) => state.pause = none
    _ if not fits => {}
    some(:rules(shown)) => press_on_rules(edit state, key, shown)
    some(:news(skipped)) => press_on_past_news(edit state, key, skipped)
    none if state.prompt is :chart(_, _) => press_on_chart(edit state, key)
    none => press_on_floor(edit state, key)
  }

  true
}

spec fn costs_nothing(before: Game, after: Game) -> Bool {
  after.market == before.market and after.turns.is_prefix_of(before.turns)
}

// A game isn't saved, so one stray key shouldn't end it before the chart has shown its result.
fn quit_or_ask(edit state: App) {
  is_under_way = not state.game.tape.cards.is_empty() and state.prompt is not :chart(_, _)
  if is_under_way and state.pause != :quitting { state.pause = :quitting } else { ui.quit() }
}

fn press_on_rules(edit state: App, key: Key, shown: RulesPage) {
  match key {
    :left | :right => state.pause = :rules(shown.other())
    else => state.pause = none
  }
}

fn press_on_past_news(edit state: App, key: Key, skipped: Size) {
  match key {
    :up => state.pause = :news(past_news.scroll(skipped, -1, state.game.tape.printed))
    :down => state.pause = :news(past_news.scroll(skipped, 1, state.game.tape.printed))
    :char('t' | 'T' | ' ') | :escape | :backspace | :enter => state.pause = none
    else => {}
  }
}

fn press_on_chart(edit state: App, key: Key) {
  match key {
    :char('?') => state.pause = :rules(:basics)
    :char('n' | 'N') => state = App.fresh()
    :left => state.turn_chart(-1)
    :right | :tab => state.turn_chart(1)
    :up => state.select_card(-1)
    :down => state.select_card(1)
    :char(char) => state.press(char)
    else => {}
  }
}

fn press_on_floor(edit state: App, key: Key) {
  // This is `handle_key`'s claim about peeks, which is much quicker to prove here.
  claim if old state.prompt == :peek and key is not :char('1'..='9') {
    costs_nothing(old state.game, state.game)
  }

  match key {
    :char('?') => state.pause = :rules(:basics)
    :char('t' | 'T') => state.pause = :news(0)
    :enter | :char(' ') => state.confirm()
    :escape | :backspace => state.go_back()
    :char(char) => state.press(char)
    else => {}
  }
}
