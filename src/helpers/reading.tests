// Reads parts of a screen back as text.

// A row of the screen, with one space between words.
pub fn words_on(screen: Str, row: Int) -> Text { screen.lines()[row].words().list().join(" ") }

// The ticker's prices for ZEP, PKL and RAD, each with its arrow if it has one.
pub fn prices_on(screen: Str) -> Text {
  screen.lines()[2..5].map(line => "{line.words().get(3) else panic("it has no price")}").join(" ")
}

// What the floor has under "You know" for ZEP, PKL and RAD.
pub fn known_on(screen: Str) -> Text {
  screen.lines()[2..5].map(line => "{line.words().get(4) else panic("it has no sum")}").join(" ")
}

// The three places in the player's hand, as the floor shows them.
pub fn hand_on(screen: Str) -> Text {
  screen.lines()[19..22]
    .map(line => if line.is_blank() { "no card" } else { line[5..12].words().list().join(" ") })
    .join(", ")
}

// The lines of the page of past news that show a card, with one space between words.
pub fn cards_on(screen: Str) -> List<Text> {
  screen.lines()[2..22]
    .filter(line => not line.is_blank())
    .map(line => line.words().list().join(" "))
}
