// The requests that the site sends and the answers that it gets, each a line of JSON.
import json { Json }
import ./geometry { Dimensions, Side }

// The name of an original's file, and of the folder that its copies go in.
pub type UploadName = Text where is_upload_name(it), "must be a file name with no dot in front"

// Names that begin with a dot are the worker's own. The length is the most that a disk allows.
fn is_upload_name(name: Str) -> Bool {
  1 <= name.size <= 255 and not name.starts_with(".") and not name.has('/') and not name.has(0)
}

pub type Request = add(Submission, is_urgent: Bool) | update(Submission) | delete(UploadName)

// The upload that an add or an update is for, and the dimensions that it gives for the original.
pub data Submission { upload: UploadName, original: Dimensions }

// A request as it's written. Only an add has `urgent`, so on the others it's an unknown field,
// whatever its value. Sharing the other fields by format.Flat would change which fault a refusal
// names.
type RequestJson = add(AddJson) | update(UpdateJson) | delete(Named)
data AddJson { upload: UploadName, width: Side, height: Side, urgent: Bool = false }
data UpdateJson { upload: UploadName, width: Side, height: Side }

pub type Answer =
  | ready(WholeSet)
  | failed(Failure)
  | deleted(Named)
  | not_deleted(Failure)
  | refused(Refusal)  // The request changed nothing.

pub type WholeSet {
  pub readonly upload: UploadName,
  pub readonly copies: List<CopyFile>,
  pub readonly kept: List<Text>?,  // Only an update's answer has this.
}

pub data Named { upload: UploadName }
pub data CopyFile { file: Text, width: Side, height: Side }
pub data Failure { upload: UploadName, reason: Text }
pub data Refusal { line: Size, reason: Text }

// This is the only way to make a `ready` answer, so that a claim can say who may.
pub fn WholeSet.new(
  upload: UploadName,
  take copies: List<CopyFile>,
  take kept: List<Text>?,
) -> WholeSet {
  WholeSet { upload, copies, kept }
}

WholeSet is Json
RequestJson is Json { tag = :member("do") }
Answer is Json { tag = :member("event") }

pub fn parse_request(line: [u8]) -> Request {
  // The request is just what was written.
  claim if succeeds {
    any json.decode_strict<RequestJson>(_, _, _) returned written { written.says(result) }
  }

  // A lenient read would take half a surrogate pair for U+FFFD, and so one name for another.
  match json.decode_strict<RequestJson>(line, ignores_unknown_names: true) {
    :add(AddJson { upload, width, height, urgent }) =>
      :add(Submission { upload, original: Dimensions { width, height } }, urgent)
    :update(UpdateJson { upload, width, height }) =>
      :update(Submission { upload, original: Dimensions { width, height } })
    :delete(Named { upload }) => :delete(upload)
  }
}

spec fn RequestJson.says(self, request: Request) -> Bool {
  match request {
    :add(Submission { upload, original: Dimensions { width, height } }, urgent) =>
      self == :add(AddJson { upload, width, height, urgent })
    :update(Submission { upload, original: Dimensions { width, height } }) =>
      self == :update(UpdateJson { upload, width, height })
    :delete(upload) => self == :delete(Named { upload })
  }
}

pub fn Answer.line(self) -> Text { json.encode(self) + "\n" }
