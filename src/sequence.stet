// Checks that one account's page counters make a complete statement, without keeping them all.
import ./doubt { Doubt }
import ./layout { Counter }

pub data Sequence {
  pages: Size = 0,
  total: Int? = none,
  is_in_order: Bool = true,
  has_ended: Bool = false,
}

pub fn Sequence.followed_by(self, counter: Counter) -> Sequence {
  is_next =
    not @has_ended and counter.number == @pages + 1 and (@pages == 0 or counter.total == @total)
  Sequence {
    pages: @pages + 1,
    total: counter.total,
    is_in_order: @is_in_order and is_next,
    has_ended: counter.is_last,
  }
}

// Returns none if the pages so far are a complete statement.
pub fn Sequence.doubt(self) -> Doubt? {
  if not @is_in_order { return :out_of_sequence }
  if @has_ended and (@total is none or @total == @pages) { none } else { :unfinished }
}

// The pages count up from 1, they all give the right total or none does, and just the last ends it.
pub spec fn is_complete(counters: [Counter]) -> Bool {
  counters.size > 0 and every index, counter in counters {
    counter.number == index + 1
      and counter.total == counters[0].total
      and (if counter.total is some(total) { total == counters.size } else { true })
      and counter.is_last == (index == counters.size - 1)
  }
}

// This is what following each of these counters in turn leaves.
pub spec fn Sequence.sums_up(self, counters: [Counter]) -> Bool {
  @pages == counters.size
    and @has_ended == (counters.size > 0 and counters[counters.size - 1].is_last)
    and (counters.size == 0 or @total == counters[counters.size - 1].total)
    and @is_in_order == are_in_order(counters)
}

// The pages count up from 1 and agree on the total, and none comes after one that ends it.
pub spec fn are_in_order(counters: [Counter]) -> Bool {
  every index, counter in counters {
    counter.number == index + 1
      and counter.total == counters[0].total
      and (index == counters.size - 1 or not counter.is_last)
  }
}

pub proof fn doubts_all_but_the_complete(sequence: Sequence, counters: [Counter]) {
  require sequence.sums_up(counters)
  claim sequence.doubt() == doubt_about(counters)
}

pub spec fn doubt_about(counters: [Counter]) -> Doubt? {
  if is_complete(counters) { return none }
  if are_in_order(counters) { :unfinished } else { :out_of_sequence }
}
