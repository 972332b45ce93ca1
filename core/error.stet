// The ways in which the file system refuses a call.

// Each Text is the path in question, except that `damaged` says what was found.
pub type Error =
  | invalid_path(Text)
  | not_found(Text)
  | not_a_directory(Text)
  | is_a_directory(Text)
  | already_exists(Text)
  | not_empty(Text)
  | past_the_end(Text)
  | inside_itself(Text)
  | is_the_root
  | no_space
  | halted
  | drive_too_small
  | not_formatted
  | damaged(Text)

Error is Shown {
  fn text(self) -> Text {
    match self {
      :invalid_path(path) => "{path} has a name that's `.`, `..` or longer than 255 bytes"
      :not_found(path) => "{path} wasn't found"
      :not_a_directory(path) => "{path} has a file where a directory is needed"
      :is_a_directory(path) => "{path} is a directory"
      :already_exists(path) => "{path} already exists"
      :not_empty(path) => "{path} isn't empty"
      :past_the_end(path) => "the offset is past the end of {path}"
      :inside_itself(path) => "{path} can't be moved inside itself"
      :is_the_root => "the root directory can't be moved, removed or replaced"
      :no_space => "the disk has no room for that"
      :halted => "the drive isn't this file system's own, or else it failed, restarted or was "
        + "opened again, and has to be mounted again"
      :drive_too_small => "the drive is too small for segments of that size"
      :not_formatted => "the drive doesn't hold this file system"
      :damaged(what) => "the disk is damaged: {what}"
    }
  }
}
