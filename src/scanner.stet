// Divides a file into statements, separators and quarantined stretches, a window at a time.
import json { Json }
import ./doubt { Doubt }
import ./layout { Layout, Page }
import ./names { AccountNumber }
import ./pages { Cursor }
import ./printout { Printout, all_name, counters_of, doubt_about_periods }
import ./sequence { Sequence, doubt_about, is_complete }

pub type Content = statement(AccountNumber) | separator | quarantined(Doubt, AccountNumber?)

pub type Kind = statement | separator | quarantined
pub Kind is Json

pub fn Content.kind(self) -> Kind {
  match self {
    :statement(_) => :statement
    :separator => :separator
    :quarantined(_, _) => :quarantined
  }
}

pub fn Content.account(self) -> AccountNumber? {
  match self {
    :statement(account) => account
    :separator => none
    :quarantined(_, account) => account
  }
}

pub fn Content.doubt(self) -> Doubt? {
  if self is :quarantined(doubt, _) { doubt } else { none }
}

// Returns the account of a statement, or of what would be one but for its period.
pub fn Content.complete_account(self) -> AccountNumber? {
  if self is :statement(_) | :quarantined(:wrong_period | :no_period, _) {
    @account()
  } else {
    none
  }
}

// The file's bytes from `start` up to, but not including, `end`.
pub data Stretch { start: Size, end: Size, content: Content }

pub fn Stretch.size(self) -> Int { @end - @start }

// Pages that belong together: those that name one account, or that have one fault.
pub type Group = of_account(AccountNumber, Sequence) | unreadable(Doubt)

fn Group.starting_with(page: Page) -> Group? {
  match page {
    :headed(header) => :of_account(header.account, Sequence {}.followed_by(header.counter))
    :doubtful(doubt) => :unreadable(doubt)
    :separator => none
  }
}

// Returns none if the page isn't one of this group's.
fn Group.followed_by(self, page: Page) -> Group? {
  match (self, page) {
    (:of_account(account, sequence), :headed(header)) if header.account == account =>
      :of_account(account, sequence.followed_by(header.counter))
    (:unreadable(doubt), :doubtful(next)) if next == doubt => self
    else => none
  }
}

// `next` is the page that ended the group, if the file didn't. If it's from the middle of another
// statement, that one's start may have been lost, and the rest of it run into this one's last page.
fn Group.content(self, period_doubt: Doubt?, next: Page?) -> Content {
  match self {
    :of_account(account, sequence) => match sequence.doubt() {
      none if next is some(:headed(header)) and header.counter.number != 1 =>
        :quarantined(:lost_boundary, account)
      none if period_doubt is some(doubt) => :quarantined(doubt, account)
      none => :statement(account)
      some(doubt) => :quarantined(doubt, account)
    }
    :unreadable(doubt) => :quarantined(doubt, none)
  }
}

// It's saved between windows, so that a scan goes on after a restart. The bytes before `settled`
// have been given out as stretches. The open group's pages come next, up to `group_end`, and then
// separators, up to the cursor. Those become part of the group if another of its pages follows.
pub data Scanner {
  settled: Size = 0,
  group: Group? = none,
  group_end: Size = 0,
  cursor: Cursor = Cursor {},
  period_doubt: Doubt? = none,  // The worst among the open group's pages.
} where settled <= group_end <= cursor.at and (group is none) == (settled == group_end)

pub data Limits { page_bytes: Size = pages.max_page_bytes, stretches: Size = 2_000 }

// Reads `window`, which starts at the cursor, and returns the stretches that it settles. It stops
// early once it has about `limits.stretches`. `is_final` says that the file ends with this window.
pub fn Scanner.scan(
  edit self,
  layout: Layout,
  month: Str,
  window: [u8],
  is_final: Bool,
  limits: Limits = Limits {},
) -> List<Stretch> {
  claim terminates
  claim tiles(result, old @settled, @settled)
  claim old @cursor.at <= @cursor.at <= old @cursor.at + window.size
  claim if is_final and @cursor.at == old @cursor.at + window.size { @settled == @cursor.at }

  // It stops only once it has its fill of stretches, or needs another window.
  claim result.size >= limits.stretches
    or not pages.can_move(window[@cursor.at - old @cursor.at..], is_final, limits.page_bytes)
  claim if limits.stretches > 0 and pages.can_move(window, is_final, limits.page_bytes) {
    @cursor.at > old @cursor.at
  }

  // However a file is cut into windows, each stretch is what the whole file says that it is.
  claim every file: Printout {
    if file.layout == layout
        and file.month == month
        and file.max_page_bytes == limits.page_bytes
        and (old self).has_read(file)
        and file.has_window(old @cursor.at, window, is_final) {
      @has_read(file) and all_true_to(file, result)
    }
  }

  window_start = @cursor.at
  var stretches = List<Stretch>()
  while stretches.size < limits.stretches {
    invariant every file: Printout {
      if file.layout == layout
          and file.month == month
          and file.max_page_bytes == limits.page_bytes
          and (old self).has_read(file)
          and file.has_window(window_start, window, is_final) {
        @has_read(file)
          and all_true_to(file, stretches)
          and file.has_window(@cursor.at, window[@cursor.at - window_start..], is_final)
      }
    }

    var cursor = copy @cursor
    page = cursor.next(layout, window[cursor.at - window_start..], is_final, limits.page_bytes)
      else break
    @add(page, month, cursor, edit stretches)
  }

  if is_final and @cursor.at == window_start + window.size { @settle(none, edit stretches) }
  stretches
}

// Takes in the page that lies between the cursor and `after`.
fn Scanner.add(edit self, page: Page, month: Str, after: Cursor, edit stretches: List<Stretch>) {
  claim every file: Printout {
    if file.month == month
        and (old self).has_read(file)
        and all_true_to(file, old stretches)
        and (old @cursor).passes(file, page, after) {
      @has_read(file) and all_true_to(file, stretches)
    }
  } by {
    passing_adds_page(file, old @cursor.at, old @cursor, page, after)
    first_page_stays(file, old @group_end, after, file.bytes.size)
    if page is :headed(header) { prove counters_of([page]) == [header.counter] }
  }

  fresh = Group.starting_with(page) else {
    @cursor = after
    return
  }

  longer = @group?.followed_by(page)
  if longer is none { @settle(page, edit stretches) }
  if page is :headed(header) and @period_doubt is not some(:wrong_period) {
    @period_doubt = header.period.doubt(month) else @period_doubt
  }

  self = Scanner { ..self, group: longer else fresh, group_end: after.at, cursor: after }
}

// Gives out everything up to the cursor, where the page `next` starts or else the file ends.
fn Scanner.settle(edit self, next: Page?, edit stretches: List<Stretch>) {
  claim every file: Printout {
    if (old self).has_read(file)
        and not old @cursor.is_inside_page
        and file.next_page(old @group_end) == next
        and not (next is some(:headed(header))
          and file.follows_page_of(old @cursor.at, header.account))
        and all_true_to(file, old stretches) {
      all_true_to(file, stretches)
    }
  }

  end = @cursor.at
  if @group is some(group) {
    content = group.content(@period_doubt, next)
    stretches.push(Stretch { start: @settled, end: @group_end, content })
  }

  if @group_end < end {
    stretches.push(Stretch { start: @group_end, end, content: :separator })
  }

  self = Scanner { settled: end, group: none, group_end: end, cursor: @cursor, period_doubt: none }
}

// The stretch holds what its content says. An account's stretch never carries on from a page of the
// same account, so a complete statement can't be split up and quarantined in parts.
pub spec fn Stretch.is_true_to(self, file: Printout) -> Bool {
  held = file.pages(@start, @end)
  file.is_page_break(@start) and file.is_page_break(@end) and match @content {
    :separator => held.is_empty()
    :statement(account) => all_name(held, account)
      and is_complete(counters_of(held))
      and not file.resumes_another(@end, account)
      and doubt_about_periods(held, file.month) is none
      and not file.follows_page_of(@start, account)
    :quarantined(doubt, some(account)) if doubt is :wrong_period | :no_period => {
      all_name(held, account)
        and is_complete(counters_of(held))
        and not file.resumes_another(@end, account)
        and doubt_about_periods(held, file.month) == doubt
        and not file.follows_page_of(@start, account)
    }
    :quarantined(:lost_boundary, some(account)) => all_name(held, account)
      and is_complete(counters_of(held))
      and file.resumes_another(@end, account)
      and not file.follows_page_of(@start, account)
    :quarantined(doubt, some(account)) => all_name(held, account)
      and doubt_about(counters_of(held)) == doubt
      and not file.follows_page_of(@start, account)
    :quarantined(doubt, none) => held.size > 0 and every page in held { page == :doubtful(doubt) }
  }
}

pub spec fn all_true_to(file: Printout, stretches: [Stretch]) -> Bool {
  every stretch in stretches { stretch.is_true_to(file) }
}

// The scanner is as it should be after reading the file up to its cursor.
pub spec fn Scanner.has_read(self, file: Printout) -> Bool {
  held = file.pages(@settled, @group_end)
  @cursor.is_in(file)
    and file.is_page_break(@settled)
    and (if @cursor.is_inside_page {
      @group_end == @cursor.at and @group is some(:unreadable(:oversized))
    } else {
      file.is_page_break(@group_end)
    })
    and file.pages(@settled, @cursor.at) == held
    and file.pages(@group_end, @cursor.at).is_empty()
    and @period_doubt == doubt_about_periods(held, file.month)
    and match @group {
      some(:of_account(account, counted)) => all_name(held, account)
        and counted.sums_up(counters_of(held))
        and not file.follows_page_of(@settled, account)
        and file.follows_page_of(@cursor.at, account)
      some(:unreadable(doubt)) => held.size > 0
        and (every page in held { page == :doubtful(doubt) })
        and file.pages(0, @cursor.at).last() is some(:doubtful(_))
      none => @cursor.at == file.bytes.size or file.pages(0, @cursor.at).is_empty()
    }
}

pub proof fn new_scanner_has_read_nothing(file: Printout) { claim Scanner {}.has_read(file) }

proof fn passing_adds_page(file: Printout, start: Int, from: Cursor, page: Page, after: Cursor) {
  require 0 <= start <= from.at, from.is_in(file), from.passes(file, page, after)
  claim if from.is_inside_page {
    page is :doubtful(:oversized)
      and (start == from.at or file.pages(start, after.at) == file.pages(start, from.at))
  } else if page is :separator {
    file.pages(start, after.at) == file.pages(start, from.at)
  } else {
    file.pages(start, after.at) == file.pages(start, from.at) + [page]
  }

  claim if after.is_inside_page { page is :doubtful(:oversized) }
}

// Reading on from the cursor doesn't change which page came first.
proof fn first_page_stays(file: Printout, start: Int, cursor: Cursor, end: Int) {
  require cursor.is_in(file), cursor.at <= end <= file.bytes.size
  decreases end
  claim if file.pages(start, cursor.at).first() is some(page) {
    file.pages(start, end).first() == page
  }

  if cursor.at < end { first_page_stays(file, start, cursor, end - 1) }
}

// The stretches run from `start` to `end`, each one beginning where the last one ended.
pub spec fn tiles(stretches: [Stretch], start: Int, end: Int) -> Bool {
  last = stretches.last() else return start == end
  last.start < last.end
    and last.end == end
    and tiles(stretches[..stretches.size - 1], start, last.start)
}

pub proof fn windows_join_up(
  earlier: [Stretch],
  later: [Stretch],
  start: Int,
  middle: Int,
  end: Int,
) {
  require tiles(earlier, start, middle), tiles(later, middle, end)
  claim tiles(earlier + later, start, end)

  if later.last() is some(last) {
    windows_join_up(earlier, later[..later.size - 1], start, middle, last.start)
  }
}

pub proof fn each_byte_is_in_one_stretch(stretches: [Stretch], size: Int, byte: Int) {
  require tiles(stretches, 0, size)
  claim stretches.count(it => it.start <= byte < it.end) == if 0 <= byte < size { 1 } else { 0 }

  if stretches.last() is some(last) {
    each_byte_is_in_one_stretch(stretches[..stretches.size - 1], last.start, byte)
  }
}
