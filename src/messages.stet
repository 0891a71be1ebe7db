// The requests that the site sends and the answers that it gets, each a line of JSON.
import json { Json }
import ./geometry { Dimensions, Side }

// The name of an original's file, and of the folder that its copies go in.
pub type UploadName = Text where is_upload_name(it), "must be a file name with no dot in front"

// Names that begin with a dot are the worker's own. The length is the most that a disk allows.
fn is_upload_name(name: Str) -> Bool {
  1 <= name.size <= 255 and not name.starts_with(".") and not name.has('/') and not name.has(0)
}

pub type Request = add(Addition) | update(NewUpload) | delete(Named)

// Only an add has `urgent`, so on the others it's an unknown field, whatever its value.
pub data Addition { upload: UploadName, width: Side, height: Side, urgent: Bool = false }
pub data NewUpload { upload: UploadName, width: Side, height: Side }
pub data Named { upload: UploadName }

pub fn Addition.dimensions(self) -> Dimensions { Dimensions { width: @width, height: @height } }
pub fn NewUpload.dimensions(self) -> Dimensions { Dimensions { width: @width, height: @height } }

pub type Answer =
  | ready(WholeSet)
  | failed(Failure)
  | deleted(Named)
  | not_deleted(Failure)
  | refused(Refusal)  // The request changed nothing.

pub type WholeSet {
  pub readonly upload: UploadName,
  pub readonly copies: List<CopyFile>,
  pub readonly kept: List<Text>?,  // Only an update's answer has this.
}

pub data CopyFile { file: Text, width: Side, height: Side }
pub data Failure { upload: UploadName, reason: Text }
pub data Refusal { line: Size, reason: Text }

// This is the only way to make a `ready` answer, so that a claim can say who may.
pub fn WholeSet.new(
  upload: UploadName,
  take copies: List<CopyFile>,
  take kept: List<Text>?,
) -> WholeSet {
  WholeSet { upload, copies, kept }
}

WholeSet is Json
Request is Json { tag = :member("do") }
Answer is Json { tag = :member("event") }

// A lenient read would take half a surrogate pair for U+FFFD, and so one name for another.
pub fn parse_request(line: [u8]) -> Request {
  json.decode_strict<Request>(line, ignores_unknown_names: true)
}

pub fn Answer.line(self) -> Text { json.encode(self) + "\n" }
