// Reads a file's claimed name as the computer will once the file is saved.

must not panic

import ./catalog { FileType }

// The end of a name, in lower case, once whatever saving it would drop has been removed.
pub type Name { ending: List<u8> }

const dropped_by_windows = ascii_set(". ")
const data_stream = "::$data"

// Keeps just enough of the name to tell which of these types' extensions it has, since the sender
// chooses how long it is.
pub fn Name.new(claimed: [u8], types: [FileType]) -> Name {
  Name { ending: as_saved(claimed).last_items(longest_extension(types) + 1).lower_ascii() }
}

// C stops at a zero byte, and Windows saves both `a.exe. ` and `a.exe::$DATA` as `a.exe`.
fn as_saved(claimed: [u8]) -> [u8] {
  name = claimed[..claimed.find_or_end(0)].trim_end_chars(dropped_by_windows)
  if not name.last_items(data_stream.size).equals_no_case_ascii(data_stream) { return name }
  name[..name.size - data_stream.size].trim_end_chars(dropped_by_windows)
}

fn longest_extension(types: [FileType]) -> Size {
  var longest: Size = 0
  for file_type in types {
    for extension in file_type.extensions { longest = max(longest, extension.size) }
  }

  longest
}

// Returns the extension of this type that the name ends with.
pub fn Name.extension_for(self, file_type: FileType) -> Str? {
  for extension in file_type.extensions {
    if @ending.strip_suffix(extension) is some(stem) and stem.ends_with(".") { return extension }
  }

  none
}

pub fn Name.suggests(self, file_type: FileType) -> Bool { @extension_for(file_type) is not none }
