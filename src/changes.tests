import ./helpers { log_of, rows_of }

// `states` has a character for each second.
fn changes_in(states: Str) -> List<Size> {
  find(track.points(rows_of(log_of([:sail(states.size, 0)]))), states.bytes.map(c => c == '#'))
}

test changes_in {
  "...."             => []
  "..#########..."   => []
  "..##########..."  => [2, 12]
  "..#.#.##########" => [6]
  "....#"            => [4]
}
