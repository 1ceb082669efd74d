// Reads uploaded files. They hold every agent's pages, so no other module may open one.
import error
import tasks
import server/blobs
import server/http { SignedIn, Staff }
import ./access { Permit }
import ./layering { Statement }
import ./layout { Layout, form_feed }
import ./pages { Cursor }
import ./run { Run }
import ./state { database }

// Sends any part of a file, whoever's pages it holds.
pub fn send_raw(_: Staff<Text>, run: Run, start: Size, end: Size, edit to: http.BodyWriter) {
  require start <= end <= run.size()

  to.set_length(end - start)
  blobs.read(database.upload_folder(), run.file.blob, start, end, chunk => to.add(chunk))
}

pub fn read(run: Run, start: Size, end: Size) -> List<u8> {
  require start <= end <= run.size()

  var bytes = List<u8>()
  bytes.reserve(end - start)
  blobs.read(database.upload_folder(), run.file.blob, start, end, chunk => bytes.extend(chunk))
  if bytes.size != end - start { fail error.other("a stored file is shorter than its upload") }
  bytes
}

// Sends a statement's pages, without any separators that were printed among them.
pub fn send_statement(caller: SignedIn<Text>, statement: Statement, edit to: http.BodyWriter) {
  Statement { run, stretch } = statement
  scan = run.scan else panic("a statement was found by a scan")
  account = stretch.content.account() else panic("a statement has an account")
  var cursor = Cursor { at: stretch.start }
  while cursor.at < stretch.end {
    if not tasks.yield_now() { fail error.stopped("the download was canceled") }
    start = cursor.at
    end = min(start + pages.max_page_bytes + 1, stretch.end)
    window = read(run, start, end)

    // This is asked again for each window, so that a slow download doesn't outlast the right to it.
    permit = access.permit(database.state(), caller, account)
    loop {
      page_start = cursor.at - start
      page = cursor.next(scan.layout, window[page_start..], is_final: end == stretch.end) else break
      if page is not :separator {
        send_page(permit, scan.layout, window[page_start..cursor.at - start], edit to)
      }
    }
  }
}

// The header is read from the very bytes that go out, so a wrong index breaks off the download and
// can't leak a page.
fn send_page(permit: Permit, layout: Layout, text: [u8], edit to: http.BodyWriter) {
  claim before http.BodyWriter.add(_, sent) {
    sent == [form_feed]
      or (layout.read_page(sent) is :headed(header) and header.account == permit.account)
  }

  is_theirs = layout.read_page(text) is :headed(header) and header.account == permit.account
  if not is_theirs {
    fail error.other("a stored page doesn't match its run's index")
  }

  to.add(text)

  // A file's last page may have none, and would run into the next page of a joined download.
  if text.last() != form_feed { to.add([form_feed]) }
}
