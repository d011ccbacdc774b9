// The keys that tests press, as a terminal sends them.

pub const enter = "\r"
pub const escape = "\x1b"
pub const backspace = "\x7f"
pub const tab = "\t"
pub const shift_tab = "\x1b[Z"
pub const up = "\x1b[A"
pub const down = "\x1b[B"
pub const right = "\x1b[C"
pub const left = "\x1b[D"
pub const ctrl_c = "\x03"
pub const ctrl_h = "\x08"

// In each round, plants the first card, holds, and skips the wait for the rivals.
pub fn hold_rounds(count: Int) -> Text { "1h{enter}".repeat(count) }

pub const to_the_bell = hold_rounds(10)
pub const to_the_final_prices = to_the_bell + enter
pub const to_the_chart = to_the_final_prices + enter

// The keys that lead to each prompt on the floor, and to a refusal.
pub const ways_to_the_floor: List<Text> = [
  "",
  "1",
  "1b",
  "1b1",
  "1b19{enter}1b22",
  "1h",
  "1h{enter}1p",
  "1h{enter}1p1",
  "1u",
  "1h{enter}1p1u",
  to_the_bell,
  to_the_final_prices,
]

const ways_off_the_floor: List<Text> = ["1?", "1?{right}", "1q", hold_rounds(9) + "t", to_the_chart]

pub const ways_to_every_screen = ways_to_the_floor + ways_off_the_floor

// Each ends the player's turn, by holding if its trade or its peek is refused. Between them, they
// reach every prompt, each pause and some refusals.
pub const whole_turns: List<Text> = [
  "1h",
  "3u1?.q.tth",
  "2b19{backspace}{backspace}h",
  "1b33{backspace}{backspace}h",
  "3s25{backspace}{backspace}h",
  "3s294{backspace}{backspace}h",
  "2p12{backspace}h",
  "3pu2p1139ub2{backspace}h",
]

// One of those, for any number. They come round in order.
pub fn whole_turn(choice: Int) -> Text { whole_turns[choice % whole_turns.size] }
