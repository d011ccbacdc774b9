import random

fn deck_for(seed: Int) -> List<Card> {
  var rng = random.new(seed)
  shuffled_deck(edit rng)
}

test "the deck has 60 cards, each with its own headline" (seed: Int) {
  deck = deck_for(seed)
  headlines = Set.of(deck.map(card => "{card.headline()}"))
  expect deck.size == 60 and headlines.size == 60
  expect not headlines.has("Rumors sweep the floor")
}

test "each company has as much good news as bad" {
  company = each(Company.all)
  expect deck_for(1).filter(card => card.company == company).sum(card => Int(card.change)) == 0
}

test "the seed decides the order" {
  expect deck_for(1) == deck_for(1)
  expect deck_for(1) != deck_for(2)
}
