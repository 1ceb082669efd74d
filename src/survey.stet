// Goes through a month's accounts one at a time, while choosing their statements many at a time.
import ./layering { Layers, Statement }
import ./state { State }

// A batch may read all of the month's index, so there have to be few. They start small, since most
// lists are soon full, and the largest is what limits a request's memory.
const first_batch = 128
const growth = 16
const max_batch = 1 << 17

pub type Survey { pub readonly layers: Layers, batch: Map<Text, Statement?> = Map() }

pub fn Survey.of(take layers: Layers) -> Survey {
  claim identical(result.layers, layers)
  claim every state: State { result.is_true_to(state) }

  Survey { layers }
}

pub spec fn Survey.is_true_to(self, state: State) -> Bool {
  every account, answer in @batch { @layers.is_latest(state, account, answer) }
}

// `upcoming` returns up to that many of the accounts that will be asked about next. Only the time
// that's taken depends on it.
pub fn Survey.choose(
  edit self,
  state: State,
  account: Str,
  upcoming: fn(Size) -> Set<Text>,
) -> Statement? {
  claim identical(@layers, old @layers)
  claim if (old self).is_true_to(state) {
    @is_true_to(state) and @layers.is_latest(state, account, result)
  }

  if @batch.get(account) is some(answer) { return answer }

  size = (@batch.size * growth).clamp(first_batch, max_batch)
  @batch = Map()
  var accounts = upcoming(size)
  accounts.add(account)
  @batch = @layers.choose(state, accounts)
  layering.answer_for(@batch, account)
}
