// The ways in which the file system refuses a call.

pub type Error = drive_too_small | not_formatted | damaged(Text)

Error is Shown {
  fn text(self) -> Text {
    match self {
      :drive_too_small => "the drive is too small for segments of that size"
      :not_formatted => "the drive doesn't hold this file system"
      :damaged(what) => "the disk is damaged: {what}"
    }
  }
}
