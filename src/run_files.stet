// Reads uploaded files. They hold every agent's pages, so no other module may open one.
import error
import server/blobs
import server/http { Staff }
import ./run { Run }
import ./state { database }

// Sends any part of a file, whoever's pages it holds.
pub fn send_raw(_: Staff<Text>, run: Run, start: Size, end: Size, edit to: http.BodyWriter) {
  require start <= end <= run.size()

  to.set_length(end - start)
  blobs.read(database.upload_folder(), run.file.blob, start, end, chunk => to.add(chunk))
}

pub fn read(run: Run, start: Size, end: Size) -> List<u8> {
  require start <= end <= run.size()

  var bytes = List<u8>()
  bytes.reserve(end - start)
  blobs.read(database.upload_folder(), run.file.blob, start, end, chunk => bytes.extend(chunk))
  if bytes.size != end - start { fail error.other("a stored file is shorter than its upload") }
  bytes
}
