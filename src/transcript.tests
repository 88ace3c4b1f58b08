fn timed(times: [(Millis, Millis)]) -> List<HeardWord> {
  times.map(((start_ms, end_ms)) => HeardWord { text: "a", start_ms, end_ms })
}

expect find_out_of_order(timed([(0, 900), (500, 500), (500, 700)])) is none
expect find_out_of_order(timed([(0, 1), (5, 4)])) == 1
expect find_out_of_order(timed([(0, 1), (5, 6), (4, 7)])) == 2

test "a word that's out of order is found across silence, which counts in its position" {
  silence = HeardWord { text: " ", start_ms: 0, end_ms: 0 }
  expect find_out_of_order(timed([(5, 6)]) + [silence] + timed([(4, 7)])) == 2
}
