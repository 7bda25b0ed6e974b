// Writes ZIP files for the tests, in each of the ways that ordinary tools do, and in some wrong
// ones.

import crc
import ./helpers { deflate }

pub const stored = 0
pub const deflated = 8
pub const bzip2 = 12

// What `zip -s` writes in front of the first entry.
pub const split_marker = "PK\u{7}\u{8}"

pub data Form { method: u16 = deflated, is_zip64: Bool = false, has_late_sizes: Bool = false }

// An entry as it's written. `data` is already packed, and `padding` follows it. The header and the
// late sizes may be given their own unpacked and packed sizes.
pub data Item {
  name: List<u8>,
  form: Form,
  data: List<u8>,
  checksum: u32,
  packed_size: u32,
  unpacked_size: u32,
  header_sizes: List<Int>? = none,
  late_sizes: List<Int>? = none,
  has_late_marker: Bool = true,
  is_encrypted: Bool = false,
  is_listed: Bool = true,
  system: u8 = 0,
  extra: List<u8> = [],
  comment: Text = "",
  padding: List<u8> = [],
}

pub fn item(name: [u8], bytes: [u8] = [], form: Form = Form {}) -> Item {
  data = if form.method == deflated { deflate(bytes) } else { copy bytes }
  Item {
    name,
    form,
    checksum: crc.crc32(0, bytes),
    packed_size: u32(data.size),
    unpacked_size: u32(bytes.size),
    data,
  }
}

pub fn stored_item(name: [u8], bytes: [u8] = []) -> Item {
  item(name, bytes, Form { method: stored })
}

pub fn each_form() -> Form {
  Form {
    method: each(u16(stored), deflated),
    is_zip64: each(false, true),
    has_late_sizes: each(false, true),
  }
}

pub fn unicode_name(name: Str) -> List<u8> {
  concat([numbers(2, [0x7075, 5 + name.size]), [1, 0, 0, 0, 0], name])
}

pub fn zip_of(items: [Item], comment: [u8] = [], front: [u8] = []) -> List<u8> {
  var file = copy front, directory = List<u8>()
  for entry in items {
    if entry.is_listed { directory.append(entry.listing(file.size)) }
    file.append(entry.written())
  }

  count = items.count(entry => entry.is_listed)
  var place = numbers(2, [count, count]) + numbers(4, [directory.size, file.size])
  if items.any(entry => entry.form.is_zip64) {
    directory.append(zip64_end(count, file.size, directory.size))
    place.fill(0xff)
  }

  concat([file, directory, "PK\u{5}\u{6}\0\0\0\0", place, numbers(2, [comment.size]), comment])
}

pub fn Item.written(self) -> List<u8> {
  listed: List<Int> = [@unpacked_size, @packed_size]
  usual: List<Int> = if @form.has_late_sizes { [0, 0] } else { listed }
  sizes = @header_sizes else usual
  extra = @extra_with(sizes)
  var bytes = concat(["PK\u{3}\u{4}", @fields(sizes, extra), @name, extra, @data])
  if @form.has_late_sizes {
    if @has_late_marker { bytes.extend("PK\u{7}\u{8}") }
    bytes.append(numbers(4, [@checksum]))
    bytes.append(numbers(if @form.is_zip64 { 8 } else { 4 }, (@late_sizes else listed).reversed()))
  }

  bytes + @padding
}

fn Item.listing(self, start: Int) -> List<u8> {
  sizes: List<Int> = [@unpacked_size, @packed_size]
  extra = @extra_with(sizes + [start])
  place = numbers(2, [@comment.size, 0, 0, 0, 0]) + numbers(4, [@short(start)])
  concat(["PK\u{1}\u{2}", [45, @system], @fields(sizes, extra), place, @name, extra, @comment])
}

fn Item.fields(self, sizes: [Int], extra: [u8]) -> List<u8> {
  flags = (if @is_encrypted { 1 } else { 0 }) + (if @form.has_late_sizes { 8 } else { 0 })
  numbers(2, [45, flags, @form.method, 0, 0])
    + numbers(4, [@checksum, @short(sizes[1]), @short(sizes[0])])
    + numbers(2, [@name.size, extra.size])
}

fn Item.short(self, number: Int) -> Int {
  if @form.is_zip64 { 0xffff_ffff } else { number }
}

fn Item.extra_with(self, long: [Int]) -> List<u8> {
  if @form.is_zip64 { @extra + numbers(2, [1, 8 * long.size]) + numbers(8, long) } else { @extra }
}

fn zip64_end(count: Int, start: Int, size: Int) -> List<u8> {
  record = numbers(8, [44]) + numbers(2, [45, 45]) + numbers(8, [0, count, count, size, start])
  locator = numbers(4, [0]) + numbers(8, [start + size]) + numbers(4, [1])
  concat(["PK\u{6}\u{6}", record, "PK\u{6}\u{7}", locator])
}

fn numbers(width: Size, values: [Int]) -> List<u8> {
  values.flat_map(value => copy u64(value).le_bytes()[..width])
}
