// Divides a file into statements, separators and quarantined stretches, a window at a time.
import json { Json }
import ./layout { Doubt, Layout, Page }
import ./names { AccountNumber }
import ./pages { Cursor }
import ./sequence { Sequence }

pub type Content = statement(AccountNumber) | separator | quarantined(Doubt, AccountNumber?)

pub type Kind = statement | separator | quarantined
pub Kind is Json

pub fn Content.kind(self) -> Kind {
  match self {
    :statement(_) => :statement
    :separator => :separator
    :quarantined(_, _) => :quarantined
  }
}

pub fn Content.account(self) -> AccountNumber? {
  match self {
    :statement(account) => account
    :separator => none
    :quarantined(_, account) => account
  }
}

// The file's bytes from `start` up to, but not including, `end`.
pub data Stretch { start: Size, end: Size, content: Content }

pub fn Stretch.size(self) -> Int { @end - @start }

// Pages that belong together: those that name one account, or that have one fault.
pub type Group = of_account(AccountNumber, Sequence) | unreadable(Doubt)

fn Group.starting_with(page: Page) -> Group? {
  match page {
    :headed(header) => :of_account(header.account, Sequence {}.followed_by(header.counter))
    :doubtful(doubt) => :unreadable(doubt)
    :separator => none
  }
}

// Returns none if the page isn't one of this group's.
fn Group.followed_by(self, page: Page) -> Group? {
  match (self, page) {
    (:of_account(account, sequence), :headed(header)) if header.account == account =>
      :of_account(account, sequence.followed_by(header.counter))
    (:unreadable(doubt), :doubtful(next)) if next == doubt => self
    else => none
  }
}

fn Group.content(self) -> Content {
  match self {
    :of_account(account, sequence) => match sequence.doubt() {
      none => :statement(account)
      some(doubt) => :quarantined(doubt, account)
    }
    :unreadable(doubt) => :quarantined(doubt, none)
  }
}

// It's saved between windows, so that a scan goes on after a restart. The bytes before `settled`
// have been given out as stretches. The open group's pages come next, up to `group_end`, and then
// separators, up to the cursor. Those become part of the group if another of its pages follows.
pub data Scanner {
  settled: Size = 0,
  group: Group? = none,
  group_end: Size = 0,
  cursor: Cursor = Cursor {},
} where settled <= group_end <= cursor.at and (group is none) == (settled == group_end)

pub data Limits { page_bytes: Size = pages.max_page_bytes, stretches: Size = 2_000 }

// Reads `window`, which starts at the cursor, and returns the stretches that it settles. It stops
// early once it has about `limits.stretches`. `is_final` says that the file ends with this window.
pub fn Scanner.scan(
  edit self,
  layout: Layout,
  window: [u8],
  is_final: Bool,
  limits: Limits = Limits {},
) -> List<Stretch> {
  claim tiles(result, old @settled, @settled)
  claim old @cursor.at <= @cursor.at <= old @cursor.at + window.size
  claim if is_final and @cursor.at == old @cursor.at + window.size { @settled == @cursor.at }

  window_start = @cursor.at
  var stretches = List<Stretch>()
  while stretches.size < limits.stretches {
    var cursor = copy @cursor
    page = cursor.next(layout, window[cursor.at - window_start..], is_final, limits.page_bytes)
      else break
    @add(page, cursor, edit stretches)
  }

  if is_final and @cursor.at == window_start + window.size { @settle(edit stretches) }
  stretches
}

// Takes in the page that lies between the cursor and `after`.
fn Scanner.add(edit self, page: Page, after: Cursor, edit stretches: List<Stretch>) {
  fresh = Group.starting_with(page) else {
    @cursor = after
    return
  }

  longer = @group?.followed_by(page)
  if longer is none { @settle(edit stretches) }
  self = Scanner { settled: @settled, group: longer else fresh, group_end: after.at, cursor: after }
}

// Gives out everything up to the cursor.
fn Scanner.settle(edit self, edit stretches: List<Stretch>) {
  end = @cursor.at
  if @group is some(group) {
    stretches.push(Stretch { start: @settled, end: @group_end, content: group.content() })
  }

  if @group_end < end {
    stretches.push(Stretch { start: @group_end, end, content: :separator })
  }

  self = Scanner { settled: end, group: none, group_end: end, cursor: @cursor }
}

// The stretches run from `start` to `end`, each one beginning where the last one ended.
pub spec fn tiles(stretches: [Stretch], start: Int, end: Int) -> Bool {
  last = stretches.last() else return start == end
  last.start < last.end
    and last.end == end
    and tiles(stretches[..stretches.size - 1], start, last.start)
}

pub proof fn windows_join_up(
  earlier: [Stretch],
  later: [Stretch],
  start: Int,
  middle: Int,
  end: Int,
) {
  require tiles(earlier, start, middle), tiles(later, middle, end)
  claim tiles(earlier + later, start, end)

  if later.last() is some(last) {
    windows_join_up(earlier, later[..later.size - 1], start, middle, last.start)
  }
}

pub proof fn each_byte_is_in_one_stretch(stretches: [Stretch], size: Int, byte: Int) {
  require tiles(stretches, 0, size)
  claim stretches.count(it => it.start <= byte < it.end) == if 0 <= byte < size { 1 } else { 0 }

  if stretches.last() is some(last) {
    each_byte_is_in_one_stretch(stretches[..stretches.size - 1], last.start, byte)
  }
}
