fn doubt_after(counters: [Counter]) -> Doubt? {
  var sequence = Sequence {}
  for counter in counters { sequence = sequence.followed_by(counter) }

  sequence.doubt()
}

fn with_totals(pages: [(Int, Int)]) -> Doubt? {
  doubt_after(pages.map(((number, total)) => Counter { number, total, is_last: number == total }))
}

test with_totals {
  [(1, 1)]                 => none
  [(1, 3), (2, 3), (3, 3)] => none
  [(1, 3), (2, 3)]         => :unfinished
  [(2, 3), (3, 3)]         => :out_of_sequence
  [(1, 3), (3, 3)]         => :out_of_sequence
  [(2, 3), (1, 3), (3, 3)] => :out_of_sequence
  [(1, 2), (1, 2), (2, 2)] => :out_of_sequence
  [(1, 3), (2, 2)]         => :out_of_sequence
  [(1, 1), (1, 1)]         => :out_of_sequence
  [(0, 0)]                 => :out_of_sequence
}

fn with_end_text(pages: [(Int, Bool)]) -> Doubt? {
  doubt_after(pages.map(((number, is_last)) => Counter { number, total: none, is_last }))
}

test with_end_text {
  [(1, false), (2, true)]  => none
  [(1, false), (2, false)] => :unfinished
  [(1, true), (2, true)]   => :out_of_sequence
}
