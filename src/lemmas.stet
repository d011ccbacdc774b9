// Lemmas that play a few moves and compare the outcomes. A `proof fn` can't edit, so each is an
// ordinary function that claims to return true. Nothing calls them, but `stet prove` proves them.
import ./app { App }
import ./game { Game, HandSlot, Move }
import ./seat

// **Keys keep secrets.** The prompt and the notice that follow a key don't depend on a hidden card.
pub fn keys_keep_secrets(take a: App, take b: App, key: Char) -> ProofOnly<Bool> {
  proved require app.differ_only_in_secrets(a, b) and a.game.phase != :closed

  claim succeeds and result

  proof seat.hidden_cards_leave_no_trace(a.game, b.game, :you)
  a.press(key)
  b.press(key)
  proof_only(a.prompt == b.prompt and a.notice == b.notice)
}

// **No look at the deck.** Two games that differ only in the deck and the rivals' hands still do
// after any move that leaves it the player's turn, and so they look the same.
pub fn moves_keep_the_deck_secret(take a: Game, take b: Game, move: Move) -> ProofOnly<Bool> {
  proved require seat.differ_only_in_secrets(a, b, :you) and a.tape == b.tape
  proved require a.to_move() == :you and a.allows(move)

  claim succeeds and result

  a.play(move)
  b.play(move)
  proof_only(a.to_move() != :you or (seat.differ_only_in_secrets(a, b, :you) and a.tape == b.tape))
}

// **Every card goes back.** The whole game, with its tape, hands and deck, is as it was before
// planting.
pub fn taking_back_restores_the_cards(before: Game, slot: HandSlot) -> ProofOnly<Bool> {
  proved require before.to_move() == :you and before.allows(:plant(slot))

  claim succeeds and result

  var after = copy before
  after.play(:plant(slot))
  after.take_back()
  proof_only(identical(after, before))
}

// **As if planted in the first place.** A card that's taken back leaves no trace in the game, the
// prompt or the rivals' dice.
pub fn taking_back_leaves_no_trace(start: App, slip: Char, choice: Char) -> ProofOnly<Bool> {
  proved require start.prompt == :card and slip is '1'..='3' and choice is '1'..='3'

  claim succeeds and result

  var mended = copy start
  mended.press(slip)
  prove mended.prompt == :action and not game.ends_with_peek(mended.game.turns)
  mended.press('u')

  // Saying this here keeps the proof quick.
  prove identical(mended.game, start.game) and mended.prompt == :card
  mended.press(choice)

  var direct = copy start
  direct.press(choice)
  proof_only(identical(mended, direct))
}
