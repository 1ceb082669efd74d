// Goes through a month's accounts one at a time, while choosing their statements many at a time.
// The memory that this takes is all settled here.
import error
import runtime
import system
import server/marks
import server/slots
import server/store
import ./layering { Layers, Statement }
import ./state { State, database }

// A batch may read all of the month's index, so there have to be few. They start small, since most
// lists are soon full, and the largest is what limits a request's memory.
const first_batch = 128
const growth = 16

// Staff's checks wait their turn in `long_read`. Downloads don't, so they take smaller batches.
pub table Purpose | max_batch: Size {
  staff_check     | 1 << 17
  joined_download | 8_000
}

// About the most that a check holds, with batches of that size.
const long_read_bytes = 64 << 20

pub type Survey {
  pub readonly layers: Layers,
  purpose: Purpose,
  batch: Map<Text, Statement?> = Map(),
}

pub fn Survey.of(take layers: Layers, purpose: Purpose) -> Survey {
  claim identical(result.layers, layers)
  claim every state: State { result.is_true_to(state) }

  Survey { layers, purpose }
}

pub spec fn Survey.is_true_to(self, state: State) -> Bool {
  every account, answer in @batch { @layers.is_latest(state, account, answer) }
}

// `upcoming` returns up to that many of the accounts that will be asked about next. Only the time
// that's taken depends on it.
pub fn Survey.choose(
  edit self,
  state: State,
  account: Str,
  upcoming: fn(Size) -> Set<Text>,
) -> Statement? {
  claim identical(@layers, old @layers)
  claim if (old self).is_true_to(state) {
    @is_true_to(state) and @layers.is_latest(state, account, result)
  }

  if @batch.get(account) is some(answer) { return answer }

  size = (@batch.size * growth).clamp(first_batch, @purpose.max_batch)
  @batch = Map()
  var accounts = upcoming(size)
  accounts.add(account)
  @batch = @layers.choose(state, accounts)
  layering.answer_for(@batch, account)
}

// Long reads wait their turn, if together they could take over a quarter of the server's memory.
//
// The store ends a read that's still going 10 s after a compaction, and one of those tends to
// follow the indexing of a large run. So the read gets a second try, on the newest state.
// `database.read` would end the whole request instead.
pub fn long_read<T: Copy + Owned>(
  read: pure fn(State) -> T fails error.Error allowing marks.Rows,
) -> T {
  at_once = (runtime.read(:memory_limit) else system.no_limit) / 4 / long_read_bytes
  slots.run_when_free("long reads", () => max(at_once, 1), forever, () => {
    store.read_state(database.state(), read) catch error.Error { status: 503, .. } {
      store.read_state(database.state(), read)
    }
  }) else fail error.stopped("the server was too busy with other long reads")
}
