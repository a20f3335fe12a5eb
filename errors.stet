// The ways in which a call can fail.

pub module

pub table Error    | message: Str {
  missing          | "no file has that path"
  exists           | "a file already has that path"
  bad_path         | "a path is one or more names with / between them, and none can be empty, . or .."
  full             | "the drive has no room for those bytes"
  catalog_full     | "the catalog has no room, so delete files or format with more journal_zones"
  unsuitable_drive | "the drive's zones are too few or too small, or its open limit is too low or isn't the one that it was formatted with"
  not_formatted    | "the drive holds no file system"
  corrupt          | "the file system's journal is damaged"
  drive_failed     | "the drive failed, and if that was during a change, it has to be mounted again"
}

pub Error is Shown {
  fn text(self) -> Text { @message }
}
