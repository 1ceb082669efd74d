// A run is one uploaded file: a month's first printing, or a rerun of some of its accounts.
import server/attachments
import ./names { Month }

// `number` orders a month's runs by when their uploads finished.
pub data Run {
  month: Month,
  number: Int,
  file: attachments.File,
  uploaded_by: Text,
  uploaded_at: Moment,
}

pub fn Run.size(self) -> Size { @file.blob.size }
