// A newline stands for Enter, and < for Esc.
fn after_keys(keys: Str) -> App {
  var app = App.new(1)
  for key in keys.chars {
    match key {
      '\n' => app.confirm()
      '<' => app.go_back()
      else => app.press(key)
    }
  }

  app
}

test "four keys plant a card and make a trade" {
  app = after_keys("2b34")
  expect app.game.tape.cards == [App.new(1).game.hands[0][1]]
  expect app.game.turns[0].trade == Trade { side: :buy, company: :radio, shares: 4 }
  expect app.prompt == :rival(:vera)
}

test "Enter trades as many shares as it can" {
  expect after_keys("1b1\n").game.market.held(:you, :zeppelin) == 14
  expect after_keys("1S1\n").game.market.held(:you, :zeppelin) == 0
}

test "Esc steps back, but not past a planted card" {
  expect after_keys("1b1<").prompt == :company(:buy)
  expect after_keys("1b1<<<").prompt == :action
}

test "a refusal is explained, and the turn goes on" {
  app = after_keys("1s16")
  expect app.notice == "You don't hold that many." and app.prompt == :shares(:sell, :zeppelin)
  expect after_keys("1s15\n1s1").prompt == :company(:sell)
  expect after_keys("1p").notice == "No rival has a card on the tape yet."
}

test "keys that mean nothing are ignored, and none moves for a rival" {
  expect after_keys("04bh\n<é").game == App.new(1).game
  expect after_keys("1h1b11h<").game == after_keys("1h").game
}

test "peeks are numbered from the newest rival card, and end the turn only once one is paid for" {
  app = after_keys("1h\n1p131")
  expect app.game.turns[4].peeks == [3, 1] and app.game.market.cash(:you) == 494
  expect app.notice == "There's no card there that you don't already know."
  expect after_keys("1h\n1p1\n").prompt == :rival(:vera)
  expect after_keys("1h\n1p\n").prompt == :action
}

test "ten rounds bring the bell, and then the tape runs out a card at a time" {
  var app = after_keys("1h\n".repeat(10))
  expect app.prompt == :bell
  printed = app.game.tape.printed
  app.advance()
  expect app.game.tape.printed == printed + 1
  app.confirm()
  expect app.prompt == :over and app.game.tape.printed == 40
}
