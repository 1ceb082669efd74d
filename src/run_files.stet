// Keeps the uploaded files. They hold every agent's pages, so no other module may open one.
import codec
import error
import file_changes
import file_details
import io
import settings
import sha256 { Sha256 }
import system { Disk }
import tasks
import server/http { Request, SignedIn, Staff }
import server/rules
import server/slots
import ./access { Permit }
import ./layering { Statement }
import ./layout { Counter, Layout, form_feed }
import ./pages { Cursor }
import ./run { Run, StoredFile }
import ./sequence { Sequence, are_in_order, is_complete }
import ./state { database }

const raw_chunk_bytes = 256 << 10

// An upload leaves this much of the disk free, so that the store can go on saving.
const spare_disk_bytes = 512 << 20

// A turn is just a rename or a removal.
const max_wait_for_turn = 20s

pub type Folder { path: Path }

// Call this once the store is open, since its lock keeps out any other server's uploads.
pub fn Folder.open(path: Path) -> Folder {
  io.make_folders(path)
  _ = file_changes.remove_temps(path)
  io.sync(path)  // Otherwise a power failure could bring them back.
  Folder { path }
}

fn path_of(name: Str) -> Path { "{settings.Given<Folder>.get().path}/{name}" }

// Saves the request's body, which is on the disk when this returns.
pub fn receive(name: Str, request: Request, edit out: http.Stream) -> StoredFile {
  folder = io.open(settings.Given<Folder>.get().path) catch e { fail e.no_effect_error() }
  var hash = Sha256.new(), size: Size = 0
  io.save_with(path_of(name), add => out.each_chunk(request, chunk => {
    if Disk.free_space(folder.handle) is :ok(free) and free - chunk.size < spare_disk_bytes {
      fail folder.error(:full)
    }

    hash.add(chunk)
    size += chunk.size
    add(chunk)
  })) catch io.Error(e) {
    fail e.no_effect_error()
  }

  StoredFile { name, size, sha256: codec.hex(hash.digest()) }
}

// Puts a fresh upload of the run's bytes in place of its file, which may have been damaged or lost.
pub fn restore(run: Run, fresh: StoredFile) {
  require fresh.sha256 == run.file.sha256

  in_turn(run.id(), () => {
    if database.state().runs.has(run.id()) { io.rename(path_of(fresh.name), path_of(run.id())) }
  })
}

// Keeps a file from being restored just after its run's deletion has removed it.
fn in_turn(name: Str, change: fn() fails io.Error) {
  done = slots.run_when_free("file {name}", () => 1, max_wait_for_turn, change) catch e {
    fail e.no_effect_error()
  }

  if done is none { fail error.unavailable("the run's file is busy") }
}

// Deletes the file unless a run has it. If that fails, it's tried again at the next start.
pub fn remove_if_loose(name: Str) {
  if not database.state().loose_files.has(name) { return }
  as_cleanup(() => {
    in_turn(name, () => io.remove(path_of(name)))
    database.change(rules.no_caller(), (state, _) => state.loose_files.remove(name))
  }) catch e {
    Log.line("couldn't remove the loose file {name}: {e}")
  }
}

pub fn read(run: Run, start: Size, end: Size) -> List<u8> {
  require start <= end <= run.size()
  claim if succeeds { result.size == end - start }

  var bytes = List.filled(end - start, u8(0))
  size = file_details.open_yielding(path_of(run.file.name)).read_at(start, edit bytes) catch e {
    fail error.other("couldn't read a run's file: {e}")
  }

  if size != bytes.size { fail error.other("a stored file is shorter than its upload") }
  bytes
}

// Sends any part of a file, whoever's pages it holds.
pub fn send_raw(_: Staff<Text>, run: Run, start: Size, end: Size, edit to: http.BodyWriter) {
  require start <= end <= run.size()

  to.set_length(end - start)
  for at in start..end by raw_chunk_bytes { to.add(read(run, at, min(at + raw_chunk_bytes, end))) }
}

// Sends a statement's pages, without any separators that were printed among them.
pub fn send_statement(caller: SignedIn<Text>, statement: Statement, edit to: http.BodyWriter) {
  claim if succeeds {
    Delivery.finish returned _ and Delivery.send_page never failed
  }

  claim before Delivery.send_page(_, _, layout, month, _, _) {
    Delivery.finish never called
      and statement.run.scan?.layout == layout
      and statement.run.month == month
  }

  Statement { run, stretch } = statement
  scan = run.scan else panic("a statement was found by a scan")
  account = stretch.content.account() else panic("a statement has an account")
  var cursor = Cursor { at: stretch.start }, delivery = Delivery {}
  while cursor.at < stretch.end {
    if not tasks.yield_now() { fail error.stopped("the download was canceled") }
    start = cursor.at
    end = min(start + pages.max_page_bytes + 1, stretch.end)
    window = read(run, start, end)

    // This is asked again for each window, so that a slow download doesn't outlast the right to it.
    permit = access.permit(database.state(), caller, account)
    loop {
      page_start = cursor.at - start
      page = cursor.next(scan.layout, window[page_start..], is_final: end == stretch.end) else break
      if page is not :separator {
        text = window[page_start..cursor.at - start]
        delivery.send_page(permit, scan.layout, run.month, text, edit to)
      }
    }
  }

  delivery.finish()
}

// What has been sent of one statement.
type Delivery {
  sequence: Sequence = Sequence {},
  counters: ProofOnly<List<Counter>> = proof_only([]),
}
  claim @sequence.sums_up(@counters) and are_in_order(@counters)

// The header is read from the very bytes that go out, so a wrong index or a damaged file breaks off
// the download before another account's or month's page, or one that's out of turn.
fn Delivery.send_page(
  edit self,
  permit: Permit,
  layout: Layout,
  month: Str,
  text: [u8],
  edit to: http.BodyWriter,
) {
  claim before http.BodyWriter.add(_, sent) {
    sent == [form_feed]
      or (layout.read_page(sent) is :headed(header)
        and header.account == permit.account
        and (layout.period is none or (header.period is :printed(named) and named == month))
        and are_in_order(old @counters + [header.counter]))
  }

  claim if succeeds {
    layout.read_page(text) is :headed(header)
      and @counters == old @counters + [header.counter]
      and any http.BodyWriter.add(_, sent) returned _ { sent == text }
  }

  :headed(header) = layout.read_page(text) else fail damaged("a page has no sound header")
  if header.account != permit.account { fail damaged("a page is another account's") }
  if header.period.doubt(month) is not none { fail damaged("a page doesn't print its run's month") }
  longer = @sequence.followed_by(header.counter)
  if not longer.is_in_order { fail damaged("a page is out of sequence") }

  to.add(text)

  // A file's last page may have none, and would run into the next page of a joined download.
  if text.last() != form_feed { to.add([form_feed]) }
  self = Delivery { sequence: longer, counters: proof_only(@counters + [header.counter]) }
}

// A page that has been wiped reads as a separator, so only this notices the loss of a last page.
fn Delivery.finish(self) {
  claim succeeds == is_complete(@counters)

  if @sequence.doubt() is not none { fail damaged("a statement stops before its last page") }
}

fn damaged(how: Literal) -> error.Error {
  error.other("a stored file doesn't match its run's index: {how}")
}
