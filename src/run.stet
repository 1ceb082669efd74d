// A run is one uploaded file: a month's first printing, or a rerun of some of its accounts.
import error
import json { Json }
import ./layout { Layout }
import ./names { Month }
import ./scanner { Kind, Scanner, Stretch }

// Its name is its run's id.
pub data StoredFile { name: Text, size: Size, sha256: Text }

// `number` orders a month's runs by when they joined it, by a finished upload or a move.
pub data Run {
  month: Month,
  number: Int,
  file: StoredFile,
  uploaded_by: Text,
  uploaded_at: Moment,
  scan: Scan? = none,
  is_published: Bool = false,
}

// One reading of a run's file, by one layout. Its stretches are stored under its own id, so that a
// new layout can start at once, while the old one's are still being swept away.
pub data Scan {
  id: Text,
  layout: Layout,
  scanner: Scanner = Scanner {},
  summary: Summary = Summary {},
}

pub type Stage = uploaded | indexing | indexed | published
pub Stage is Json

pub fn Run.id(self) -> Str { @file.name }

pub fn Run.size(self) -> Size { @file.size }

pub fn Run.stage(self) -> Stage {
  scan = @scan else return :uploaded
  if scan.scanner.settled < @size() { return :indexing }
  if @is_published { :published } else { :indexed }
}

pub fn Run.require_indexed(self) {
  if @stage() is :uploaded | :indexing {
    fail error.conflict("the run isn't indexed yet", code: "not_indexed")
  }
}

pub data Tally { count: Int = 0, bytes: Int = 0 }

pub data Summary {
  statements: Tally = Tally {},
  separators: Tally = Tally {},
  quarantined: Tally = Tally {},
}

pub Summary is Json

pub fn Summary.count(self) -> Int { @statements.count + @separators.count + @quarantined.count }

pub fn Summary.bytes(self) -> Int { @statements.bytes + @separators.bytes + @quarantined.bytes }

pub fn Summary.add(edit self, stretch: Stretch) {
  edit tally = @tally_of(stretch.content.kind())
  tally.count += 1
  tally.bytes += stretch.size()
}

pub fn Summary.remove(edit self, stretch: Stretch) {
  edit tally = @tally_of(stretch.content.kind())
  tally.count -= 1
  tally.bytes -= stretch.size()
}

fn Summary.tally_of(self, kind: Kind) -> edit Tally {
  match kind {
    :statement => @statements
    :separator => @separators
    :quarantined => @quarantined
  }
}
