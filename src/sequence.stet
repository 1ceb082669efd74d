// Checks that one account's page counters make a complete statement, without keeping them all.
import ./layout { Counter, Doubt }

pub data Sequence {
  pages: Size = 0,
  total: Int? = none,
  is_in_order: Bool = true,
  has_ended: Bool = false,
}

pub fn Sequence.followed_by(self, counter: Counter) -> Sequence {
  is_next =
    not @has_ended and counter.number == @pages + 1 and (@pages == 0 or counter.total == @total)
  Sequence {
    pages: @pages + 1,
    total: counter.total,
    is_in_order: @is_in_order and is_next,
    has_ended: counter.is_last,
  }
}

// Returns none if the pages so far are a complete statement.
pub fn Sequence.doubt(self) -> Doubt? {
  if not @is_in_order { return :out_of_sequence }
  if @has_ended and (@total is none or @total == @pages) { none } else { :unfinished }
}

// The pages count up from 1, they all give the right total or none does, and just the last ends it.
spec fn is_complete(counters: [Counter]) -> Bool {
  counters.size > 0 and every index, counter in counters {
    counter.number == index + 1
      and counter.total == counters[0].total
      and (if counter.total is some(total) { total == counters.size } else { true })
      and counter.is_last == (index == counters.size - 1)
  }
}

// The scanner takes these same steps, spread over its windows.
pub fn doubt_about(counters: [Counter]) -> Doubt? {
  claim (result is none) == is_complete(counters)

  var sequence = Sequence {}
  for done, counter in counters {
    invariant sequence.has_ended == (done > 0 and counters[done - 1].is_last)
    invariant if done > 0 { sequence.total == counters[done - 1].total }
    invariant sequence.is_in_order == every index in 0..done {
      counters[index].number == index + 1
        and counters[index].total == sequence.total
        and (index == done - 1 or not counters[index].is_last)
    }

    sequence = sequence.followed_by(counter)
  }

  sequence.doubt()
}
