fn timed(times: [(Millis, Millis)]) -> List<HeardWord> {
  times.map(((start_ms, end_ms)) => HeardWord { text: "a", start_ms, end_ms })
}

expect find_out_of_order(timed([(0, 900), (500, 500), (500, 700)])) is none
expect find_out_of_order(timed([(0, 1), (5, 4)])) == 1
expect find_out_of_order(timed([(0, 1), (5, 6), (4, 7)])) == 2
