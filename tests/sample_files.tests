// Makes the files that several tests download.

import random
import ../src/helpers { hex }
import ../src/zip_writer { Item, split_marker, stored_item, zip_of }

// Some bytes that a format has at an offset. Without one that isn't needed, another of the type's
// signatures would match.
pub data Mark { offset: Size, bytes: List<u8>, is_needed: Bool = true }

pub fn at(offset: Size, bytes: [u8]) -> Mark { Mark { offset, bytes } }

// Returns a file that ends with its last mark. No signature looks for the bytes between them.
pub fn file_of(marks: [Mark]) -> List<u8> {
  var file = List<u8>()
  for mark in marks {
    file.grow_to(mark.offset, 0xaa)
    file.extend(mark.bytes)
  }

  file
}

// Makes a ZIP type's sample into a whole ZIP file, whose first entry puts the same bytes at the
// same offset. Other samples are left as they are.
pub fn whole(sample: [u8]) -> List<u8> {
  front = if sample.starts_with(split_marker) { split_marker } else { "" }
  if front.is_empty() and not sample.starts_with("PK\u{3}\u{4}") { return sample }
  first = sample.slice(front.size + 30, sample.size) else "notes.txt".bytes
  zip_of([entry_showing(first)], front: front)
}

pub fn entry_showing(bytes: [u8]) -> Item {
  if bytes.strip_prefix("mimetype") is some(data) {
    stored_item("mimetype", data)
  } else {
    stored_item(bytes)
  }
}

pub fn program() -> List<u8> {
  file_of([at(0, "MZ"), at(60, hex("80000000")), at(128, "PE\0\0"), at(200_000, "")])
}

// Bytes that don't compress, and are the same each time.
pub fn noise(size: Size) -> List<u8> {
  var rng = random.new(1)
  rng.bytes(size)
}

pub fn jpeg() -> List<u8> { hex("ffd8ff") + noise(299_997) }
