// Why a stretch is quarantined. README.md says what each reason means.
import json { Json }

pub type Doubt =
  // One page is doubtful in itself.
  | no_header
  | two_headers
  | cut_off
  | oversized
  | zeroed
  // An account's pages are each sound, but can't be served as its statement.
  | out_of_sequence
  | unfinished
  | lost_boundary
  | repeated_account
  | wrong_period
  | no_period

pub Doubt is Json
