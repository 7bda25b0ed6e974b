// Reads a file's claimed name as the computer will once the file is saved.

must not panic

import ./catalog { FileType }

// A name in lower case, without any ending that saving it would drop.
pub type Name { bytes: List<u8> }

const dropped_by_windows = ascii_set(". ")

// C stops at a zero byte, and Windows saves both `a.exe. ` and `a.exe::$DATA` as `a.exe`.
pub fn Name.new(claimed: [u8]) -> Name {
  lower = claimed[..claimed.find_or_end(0)].lower_ascii()
  trimmed = lower.trim_end_chars(dropped_by_windows)
  stem = trimmed.strip_suffix("::$data") else trimmed
  Name { bytes: stem.trim_end_chars(dropped_by_windows) }
}

// Returns the extension of this type that the name ends with.
pub fn Name.extension_for(self, file_type: FileType) -> Str? {
  for extension in file_type.extensions {
    if @bytes.strip_suffix(extension) is some(stem) and stem.ends_with(".") { return extension }
  }

  none
}

pub fn Name.suggests(self, file_type: FileType) -> Bool { @extension_for(file_type) is not none }
