// Reads each kind of record that a ZIP file has. Each entry is a header, its data, and perhaps its
// late sizes, which the standard calls a data descriptor. Then come the directory, which has a
// listing for each entry, two more records if it's a ZIP64 file, and the end record.

part of zip

// Each entry's header begins with this.
pub const magic = "PK\u{3}\u{4}"

// `zip -s` puts this before the first entry, even if it doesn't have to split the file.
pub const split_magic = "PK\u{7}\u{8}"

const listing_magic = "PK\u{1}\u{2}"
const end_magic = "PK\u{5}\u{6}"
const zip64_end_magic = "PK\u{6}\u{6}"
const zip64_locator_magic = "PK\u{6}\u{7}"
const late_sizes_magic = "PK\u{7}\u{8}"

const zip64_end_size = 56
const zip64_locator_size = 20
const narrow_late_length = 12
const wide_late_length = 20

const encrypted_flag = 1
const late_sizes_flag = 8
const zip64_field = 0x0001
const unicode_name_field = 0x7075

// In its field, a Unicode name follows a version and a checksum.
const unicode_name_at = 5

// Numbers that are given in full elsewhere.
const see_zip64 = 0xffff_ffff
const short_see_zip64 = 0xffff

// What an entry's header and its listing both say.
data Metadata {
  flags: u16,
  method: u16,
  packed_size: u32,
  unpacked_size: u32,
  name: [u8],
  extra: [u8],
}

// In both of these, `size` is that of the record itself. A listing's `offset` is its header's.
data Header { size: Size, metadata: Metadata }
data Listing { size: Size, metadata: Metadata, system: u8, offset: u32 }

data Sizes { packed: Size, unpacked: Size }

// The record at `at`, which gives the directory's `size` and `start`. `end` is where its comment
// ends. `disks` has its own disk and the directory's, and `counts` has the entries on this disk and
// on all of them.
data EndRecord {
  at: Size,
  end: Int,
  is_zip64: Bool,
  disks: [u16; 2],
  counts: [u16; 2],
  size: u32,
  start: u32,
}

// An end record's numbers in full.
data Zip64End { at: Size, disks: [u32; 2], counts: [u64; 2], size: u64, start: Size }

// Says where the Zip64End is.
data Zip64Locator { disk: u32, end_at: u64, disk_count: u32 }

fn header_at(file: [u8], at: Size) -> Header? {
  bytes = try file.slice(at, file.size)
  if not bytes.starts_with(magic) { return none }
  (metadata, size) = try read_metadata(bytes, fields_at: 6, name_at: 30)
  Header { size, metadata }
}

fn listing_at(file: [u8], at: Size) -> Listing? {
  claim if result is some(listing) { listing.size > 0 }

  bytes = try file.slice(at, file.size)
  if not bytes.starts_with(listing_magic) { return none }
  (metadata, comment_at) = try read_metadata(bytes, fields_at: 8, name_at: 46)
  comment_size = try bytes.le16(32)
  Listing {
    size: comment_at + comment_size,
    metadata,
    system: try bytes.get(5),
    offset: try bytes.le32(42),
  }
}

// Also returns where the extra fields end.
fn read_metadata(record: [u8], fields_at: u8, name_at: u8) -> (Metadata, Size)? {
  fields = try record.slice(fields_at, Int(fields_at) + 24)
  extra_at = Int(name_at) + fields.load_le16(20)
  end = extra_at + fields.load_le16(22)
  metadata = Metadata {
    flags: fields.load_le16(0),
    method: fields.load_le16(2),
    packed_size: fields.load_le32(12),
    unpacked_size: fields.load_le32(16),
    name: try record.slice(name_at, extra_at),
    extra: try record.slice(extra_at, end),
  }

  (metadata, end)
}

fn end_record_at(file: [u8], at: Size) -> EndRecord? {
  fields = try file.slice(at, at + 22)
  EndRecord {
    at,
    end: at + fields.size + fields.load_le16(20),
    is_zip64: has_at(file, at - zip64_locator_size, zip64_locator_magic),
    disks: [fields.load_le16(4), fields.load_le16(6)],
    counts: [fields.load_le16(8), fields.load_le16(10)],
    size: fields.load_le32(12),
    start: fields.load_le32(16),
  }
}

fn zip64_locator_before(file: [u8], record: EndRecord) -> Zip64Locator? {
  fields = try file.slice(record.at - zip64_locator_size, record.at)
  Zip64Locator {
    disk: fields.load_le32(4),
    end_at: fields.load_le64(8),
    disk_count: fields.load_le32(16),
  }
}

// Returns none unless it has the usual size, and comes right before the locator.
fn zip64_end_before(file: [u8], record: EndRecord) -> Zip64End? {
  at = try Size.of(record.at - zip64_locator_size - zip64_end_size)
  fields = try file.slice(at, at + zip64_end_size)
  (rest_size, rest) = (fields.load_le64(4), fields[12..])
  if not fields.starts_with(zip64_end_magic) or rest_size != rest.size { return none }
  Zip64End {
    at,
    disks: [fields.load_le32(16), fields.load_le32(20)],
    counts: [fields.load_le64(24), fields.load_le64(32)],
    size: fields.load_le64(40),
    start: try Size.of(fields.load_le64(48)),
  }
}

fn has_at(bytes: [u8], at: Int, pattern: [u8]) -> Bool {
  bytes.slice(at, bytes.size) is some(rest) and rest.starts_with(pattern)
}

fn packing_of(flags: u16, method: u16) -> Packing {
  if (flags & encrypted_flag) != 0 { return :encrypted }
  match method {
    0 => :stored
    8 => :deflated
    else => :other
  }
}

fn Header.has_late_sizes(self) -> Bool { (@metadata.flags & late_sizes_flag) != 0 }

// Returns the length of the late sizes that come `after` an entry's data, which is 0 if the header
// calls for none. Returns none if they're missing, or aren't as listed.
fn Header.late_length(self, listed: Sizes, after: [u8]) -> Int? {
  if not @has_late_sizes() { return 0 }
  late = after.strip_prefix(late_sizes_magic) else after
  marker = after.size - late.size

  // A ZIP64 field calls for wide ones, but Java writes those for a huge entry without one.
  if listed.are_in(late, is_wide: true) { return marker + wide_late_length }
  if late.size >= wide_late_length and @metadata.zip64_fields().first() is not none { return none }
  if listed.are_in(late, is_wide: false) { marker + narrow_late_length } else { none }
}

// Whether late sizes of this width give the same. They begin with their checksum.
fn Sizes.are_in(self, late: [u8], is_wide: Bool) -> Bool {
  if is_wide {
    late.size >= wide_late_length
      and late.load_le64(4) == @packed
      and late.load_le64(12) == @unpacked
  } else {
    late.size >= narrow_late_length
      and late.load_le32(4) == @packed
      and late.load_le32(8) == @unpacked
  }
}

// Whether the system that wrote it is DOS, OS/2 or Windows NT.
fn Listing.is_from_dos(self) -> Bool { @system is 0 | 6 | 11 }

// Returns where the entry's header is.
fn Listing.start(self) -> Size? {
  [_, _, start] =
    try @metadata.in_full([Size(@metadata.unpacked_size), @metadata.packed_size, @offset])
  start
}

fn Metadata.sizes(self) -> Sizes? {
  [unpacked, packed] = try @in_full([Size(@unpacked_size), @packed_size])
  Sizes { packed, unpacked }
}

// The ZIP64 field has just the numbers that were left to it, in order. Returns none if it can be
// read in more than one way.
fn Metadata.in_full<n>(self, take numbers: [Size; n]) -> [Size; n]? {
  if not numbers.has(see_zip64) { return numbers }
  field = @zip64_fields().first() else return numbers
  if @zip64_fields().any(other => other != field) { return none }

  var unused = field
  for edit number in numbers {
    if number != see_zip64 { continue }
    number = try Size.of(try unused.le64(0))
    unused = unused[8..]
  }

  // If it has more, it can also be read as having them all.
  if unused.size >= 8 {
    for index, number in numbers {
      if field.le64(8 * index) is some(other) and other != number { return none }
    }
  }

  numbers
}

fn Metadata.zip64_fields(self) -> Fields { Fields { rest: @extra, id: zip64_field } }

// Those of an entry's extra fields that have this id.
type Fields { rest: [u8], id: u16 }

Fields is Iterator {
  fn next(edit self) -> [u8]? {
    claim if result is not none { @rest.size < old @rest.size }

    loop {
      decreases @rest.size

      id = try @rest.le16(0)
      field = try @rest.slice(4, 4 + Int(try @rest.le16(2)))
      @rest = @rest[4 + field.size..]
      if id == @id { return field }
    }
  }
}
