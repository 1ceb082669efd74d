type Count = Int where 0 <= it <= 350
type Spacing = Int where 1 <= it <= 3

fn expect_right_answers(count: Count, spacing: Spacing, asked: [Int]) {
  var state = State {}, roster = Roster.of("s1")
  for at in 0..count { state.first_stretches.put(("s1", "{at * spacing}"), at) }
  for at in asked {
    for other in ["s", "s10"] { state.first_stretches.put((other, "{at}"), at) }
  }

  for at in asked {
    expect roster.has(state, "{at}") == state.first_stretches.has(("s1", "{at}"))
  }
}

test "a roster has just its scan's accounts, wherever its batches end" {
  in_order = List.filled_by(700, at => Int(at)).sorted_by(at => "{at}")
  count = each(0, 1, batch_size - 1, batch_size, batch_size + 1, 2 * batch_size)
  expect_right_answers(count, each(1, 3), in_order)
}

test "a roster may be asked in any order" (count: Count, spacing: Spacing, asked: List<Count>) {
  expect_right_answers(count, spacing, asked.map(at => Int(at)))
}
