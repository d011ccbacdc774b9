import ./news { Change }

fn tape_of_pickle_news(changes: [Change]) -> Tape {
  var tape = Tape.new()
  for change in changes { tape.add(Card { company: :pickle, change }) }
  tape
}

test "face-down news moves no price" { expect tape_of_pickle_news([15, 12]).prices == [50, 50, 50] }

test "the oldest card prints first, and moves only its own company" {
  var tape = tape_of_pickle_news([8, -3])
  tape.print_next()
  expect tape.prices == [50, 58, 50] and tape.face_down() == 1
}

test "order matters once a price hits the floor" {
  var crash_first = tape_of_pickle_news([-15, -15, -15, -15, 10])
  var crash_last = tape_of_pickle_news([10, -15, -15, -15, -15])
  crash_first.catch_up(0)
  crash_last.catch_up(0)
  expect crash_first.price(:pickle) == 11 and crash_last.price(:pickle) == 1
}

test "a longer delay stalls the tape, and a shorter one prints several cards" {
  var tape = tape_of_pickle_news([2, 3, 4, 5, 6])
  tape.catch_up(4)
  tape.catch_up(9)
  expect tape.printed == 1 and tape.price(:pickle) == 52
  tape.catch_up(1)
  expect tape.printed == 4 and tape.price(:pickle) == 64
}

expect [0, 5, 6, 17, 36].map(volume => delay_for(volume)) == [5, 5, 6, 7, 11]
