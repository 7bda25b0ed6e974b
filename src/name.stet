// Reads a file's claimed name as the computer will once the file is saved.

must not panic

import ./catalog { FileType }

// The end of a name, in lower case, once whatever saving it would drop has been removed.
pub type Name { ending: List<u8> }

// What it means for a claimed name to have one of a type's extensions. The code uses none of these,
// so that a slip in it can't change them too.
pub spec fn is_named_as(claimed: [u8], file_type: FileType) -> Bool {
  any extension in file_type.extensions { has_extension(saved_name(claimed), extension.bytes) }
}

spec fn has_extension(name: [u8], extension: [u8]) -> Bool { name.ends_with(['.'] + extension) }

spec fn saved_name(claimed: [u8]) -> [u8] {
  name = unpadded(claimed[..claimed.find_or_end(0)].lower_ascii())
  if name.ends_with("::$data") { unpadded(name[..name.size - 7]) } else { name }
}

spec fn unpadded(name: [u8]) -> [u8] {
  if name.last() is some('.' | ' ') { unpadded(name[..name.size - 1]) } else { name }
}

// Whether it's no longer than one of these types' extensions and a dot.
pub spec fn Name.is_short(self, types: [FileType]) -> Bool {
  @ending.size <= 1 or any file_type in types {
    any extension in file_type.extensions { @ending.size <= extension.size + 1 }
  }
}

const dropped_by_windows = ascii_set(". ")
const data_stream = "::$data"

// Keeps just enough of the name to tell which of these types' extensions it has, since the sender
// chooses how long it is.
pub fn Name.new(claimed: [u8], types: [FileType]) -> Name {
  claim every file_type in types {
    result.suggests(file_type) == is_named_as(claimed, file_type)
  }

  claim result.is_short(types)

  Name { ending: as_saved(claimed).last_items(longest_extension(types) + 1).lower_ascii() }
}

// C stops at a zero byte, and Windows saves both `a.exe. ` and `a.exe::$DATA` as `a.exe`.
fn as_saved(claimed: [u8]) -> [u8] {
  claim result.lower_ascii() == saved_name(claimed)

  name = without_padding(claimed[..claimed.find_or_end(0)])
  if not name.last_items(data_stream.size).equals_no_case_ascii(data_stream) { return name }
  without_padding(name[..name.size - data_stream.size])
}

fn without_padding(name: [u8]) -> [u8] {
  claim result.lower_ascii() == unpadded(name.lower_ascii())

  name.trim_end_chars(dropped_by_windows)
}

fn longest_extension(types: [FileType]) -> Size {
  claim every file_type in types {
    every extension in file_type.extensions { extension.size <= result }
  }

  claim result == 0 or any file_type in types {
    any extension in file_type.extensions { extension.size == result }
  }

  var longest: Size = 0
  for file_type in types {
    for extension in file_type.extensions { longest = max(longest, extension.size) }
  }

  longest
}

// Returns the extension of this type that the name ends with.
pub fn Name.extension_for(self, file_type: FileType) -> Str? {
  claim if result is some(extension) { has_extension(@ending, extension.bytes) }

  for extension in file_type.extensions {
    if @ending.strip_suffix(extension) is some(stem) and stem.ends_with(".") { return extension }
  }

  none
}

pub fn Name.suggests(self, file_type: FileType) -> Bool {
  claim result == any extension in file_type.extensions { has_extension(@ending, extension.bytes) }

  @extension_for(file_type) is not none
}
