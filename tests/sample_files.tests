// Makes the files that several tests download.

import random
import ../src/helpers { hex }

// Some bytes that a format has at an offset. Without one that isn't needed, another of the type's
// signatures would match.
pub data Mark { offset: Size, bytes: List<u8>, is_needed: Bool = true }

pub fn at(offset: Size, bytes: [u8]) -> Mark { Mark { offset, bytes } }

// Returns a file that ends with its last mark. No signature looks for the bytes between them.
pub fn file_of(marks: [Mark]) -> List<u8> {
  var file = List<u8>()
  for mark in marks {
    file.grow_to(mark.offset, 0xaa)
    file.extend(mark.bytes)
  }

  file
}

pub fn program() -> List<u8> {
  file_of([at(0, "MZ"), at(60, hex("80000000")), at(128, "PE\0\0"), at(200_000, "")])
}

pub fn jpeg() -> List<u8> {
  var rng = random.new(1)
  hex("ffd8ff") + rng.bytes(299_997)
}
