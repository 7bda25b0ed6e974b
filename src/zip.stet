// Reads the entries of a ZIP file that's all in memory. Some tools go by its directory and some by
// its entries' headers, so a file is damaged if those would find different entries.

must not panic

import ./inflate { packed_size }

// Why a ZIP file can't all be checked.
pub type Obstacle = locked | unfamiliar | damaged | too_large

pub type Packing = stored | deflated | encrypted | other

// Some tools save an entry under its `unicode_name`. `padded` is the data together with any bytes
// after it that belong to nothing.
pub data Entry {
  name: [u8],
  is_from_dos: Bool,
  unicode_name: [u8]?,
  packing: Packing,
  data: [u8],
  padded: [u8],
}

// Where an entry is listed, where its header is, and where the next one or the directory begins.
pub type Place { listed_at: Size, start: Size, end: Size }

// What an entry's header and its line in the directory both say. `size` is that of the header.
data Header {
  size: Size,
  flags: u16,
  method: u16,
  name: [u8],
  extra: [u8],
  packed_size: u32,
  unpacked_size: u32,
}

data Directory { start: Size, end: Size, count: u64 }

// The record at `at`, which says where the directory is. `end` is where its comment ends.
data EndRecord {
  at: Size,
  end: Int,
  is_zip64: Bool,
  disks: [u16; 2],
  counts: [u16; 2],
  size: u32,
  start: u32,
}

// Each entry's header begins with this.
pub const magic = "PK\u{3}\u{4}"

// `zip -s` puts this before the first entry, even if it doesn't have to split the file.
pub const split_magic = "PK\u{7}\u{8}"

const listing_magic = "PK\u{1}\u{2}"
const end_magic = "PK\u{5}\u{6}"
const zip64_end_magic = "PK\u{6}\u{6}"
const zip64_locator_magic = "PK\u{6}\u{7}"
const late_sizes_magic = "PK\u{7}\u{8}"

const encrypted_flag = 1
const late_sizes_flag = 8
const zip64_field = 0x0001
const unicode_name_field = 0x7075

// A number that's given in full elsewhere.
const see_zip64 = 0xffff_ffff

// How much of a file's end a tool may search for an end record.
const end_search = 65 << 10

// Returns the place of each entry, in the file's order.
pub fn places(file: [u8], max_entries: Size) -> List<Place> fails Obstacle {
  claim if succeeds { result.size <= max_entries }

  directory = find_directory(file) else fail :damaged
  var found = List<Place>(), at = directory.start
  while at < directory.end {
    header = listing_at(file, at) else fail :damaged
    start = header.start(file.le32(at + 42) else fail :damaged) else fail :damaged
    if start >= directory.start or header.size > directory.end - at { fail :damaged }
    if found.size == max_entries { fail :too_large }
    found.push(Place { listed_at: at, start, end: directory.start })
    at += header.size
  }

  found.sort_by(place => place.start)
  first_start = if file.starts_with(split_magic) { split_magic.size } else { 0 }
  if found.size != directory.count or found.first()?.start != some(first_start) { fail :damaged }
  for index in 1..found.size { found[index - 1].end = found[index].start }
  found
}

// Returns none if the entry is damaged, or if one that isn't listed follows it.
pub fn entry_at(file: [u8], place: Place) -> Entry? {
  listed = try listing_at(file, place.listed_at)
  room = try file.slice(place.start, place.end)
  local = try read_header(room, magic, fields_at: 6, name_at: 30)
  if local.name != listed.name or local.method != listed.method { return none }

  body = try room.slice(local.size, room.size)
  data = try body.slice(0, try listed.data_size())
  packing = packing_of(local.flags | listed.flags, listed.method)
  has_late_sizes = (local.flags & late_sizes_flag) != 0
  has_padding = not (has_late_sizes and are_late_sizes(body[data.size..]))

  // An unlisted entry may follow the data, or be covered by a size that's overstated.
  if has_padding and body[data.size..].contains(magic) { return none }
  local_end = if has_late_sizes { end_of_late_sizes(data) } else { local.data_size() }
  if local_end is some(end) and has_at(body, end, magic) { return none }
  if packing is :deflated and has_entry_after_stream(data) { return none }

  var unicode_name: [u8]? = none
  for extra in [listed.extra, local.extra] {
    for field in Fields { rest: extra, id: unicode_name_field } {
      name = field.slice(5, field.size) else continue
      if unicode_name is some(other) and other != name { return none }
      unicode_name = name
    }
  }

  // An empty entry's late sizes aren't the start of a file that `zip -s` wrote.
  is_empty = has_late_sizes and data.is_empty() and body.starts_with(late_sizes_magic)
  padded = if has_padding and not is_empty { body } else { data }

  // The system that wrote it is DOS, OS/2 or Windows NT.
  is_from_dos = file.get(place.listed_at + 5) is some(0 | 6 | 11)
  Entry { name: listed.name, is_from_dos, unicode_name, packing, data, padded }
}

fn packing_of(flags: u16, method: u16) -> Packing {
  if (flags & encrypted_flag) != 0 { return :encrypted }
  match method {
    0 => :stored
    8 => :deflated
    else => :other
  }
}

// They're a checksum and two sizes, of 4 bytes each, or 8 for sizes in ZIP64.
fn are_late_sizes(bytes: [u8]) -> Bool {
  (bytes.strip_prefix(late_sizes_magic) else bytes).size is 12 | 20
}

// A tool that goes by the headers ends the data at the first late sizes that give its length.
fn end_of_late_sizes(data: [u8]) -> Size? {
  var rest = data
  loop {
    decreases rest.size

    (_, after) = rest.cut_bytes(late_sizes_magic)
    rest = try after
    at = data.size - rest.size
    if (try rest.le32(4)) == at - late_sizes_magic.size {
      return at + if has_at(rest, 12, magic) { 12 } else { 20 }
    }
  }
}

// Finding the stream's end takes a pass over it, so that's only done if it could matter. A corrupt
// stream has no end, and is only damage if the bytes that are needed don't unpack.
fn has_entry_after_stream(data: [u8]) -> Bool {
  if not data.contains(magic) { return false }
  size = packed_size(data) catch _ { return false }
  data.slice(size, data.size) is some(rest) and rest.contains(magic)
}

fn has_at(bytes: [u8], at: Int, pattern: [u8]) -> Bool {
  bytes.slice(at, bytes.size) is some(rest) and rest.starts_with(pattern)
}

// Returns none unless tools would all find the same one.
fn find_directory(file: [u8]) -> Directory? {
  record = try last_end_record(file, file.size)

  // Java passes over a record whose comment doesn't end the file, unless it shows, without ZIP64,
  // that an entry begins the file. Go passes over one whose comment is cut short.
  is_plain = not record.is_zip64 and file.starts_with(magic)
  if (record.end > file.size or (record.end < file.size and not is_plain))
      and last_end_record(file, record.at) is some(earlier)
      and earlier.at >= file.size - end_search {
    return none
  }

  if record.is_zip64 { return zip64_directory(file, record) }
  if record.start != record.at - record.size { return none }
  Directory { start: record.start, end: record.at, count: record.counts[1] }
}

// One that leads to no directory is just bytes in a comment or an entry. A tool looks for the
// directory at its stated start, or from its stated size before the record.
fn last_end_record(file: [u8], before: Size) -> EndRecord? {
  last_listing = try file.find_last_bytes(listing_magic)
  var rest = file.first_items(before)
  loop {
    decreases rest.size

    at = try rest.find_last_bytes(end_magic)
    rest = rest[..at]
    record = end_record_at(file, at) else continue
    if record.is_zip64
        or has_at(file, record.start, listing_magic)
        or (record.size > 0 and 0 <= at - record.size <= last_listing) {
      return record
    }
  }
}

fn end_record_at(file: [u8], at: Size) -> EndRecord? {
  fields = try file.slice(at, at + 22)
  EndRecord {
    at,
    end: at + fields.size + fields.load_le16(20),
    is_zip64: has_at(file, at - 20, zip64_locator_magic),
    disks: [fields.load_le16(4), fields.load_le16(6)],
    counts: [fields.load_le16(8), fields.load_le16(10)],
    size: fields.load_le32(12),
    start: fields.load_le32(16),
  }
}

// A tool ignores the two ZIP64 records if it dislikes any number in them, so each has to be right.
fn zip64_directory(file: [u8], record: EndRecord) -> Directory? {
  end = try Size.of(record.at - 76)
  long = try file.slice(end, end + 56)
  locator = try file.slice(end + 56, end + 76)
  (count, start) = (long.load_le64(32), try Size.of(long.load_le64(48)))

  is_in_place = long.starts_with(zip64_end_magic)
    and long.load_le64(4) == 44
    and long.load_le64(40) == end - start
    and locator.load_le64(8) == end
  is_one_disk = long.load_le64(16) == 0
    and long.load_le64(24) == count
    and locator.load_le32(4) == 0
    and locator.load_le32(16) == 1
  is_agreed = record.disks.all(disk => disk is 0xffff | 0)
    and record.counts.all(short => short == 0xffff or short == count)
    and (record.size == see_zip64 or record.size == end - start)
    and (record.start == see_zip64 or record.start == start)

  // A tool that doesn't know ZIP64 starts too far in, where only the second listing may begin.
  late_start = record.at - record.size
  has_second_directory = has_at(file, late_start, listing_magic)
    and late_start != start + (try listing_at(file, start)).size

  if not (is_in_place and is_one_disk and is_agreed) or has_second_directory { return none }
  Directory { start, end, count }
}

fn listing_at(file: [u8], at: Size) -> Header? {
  claim if result is some(header) { header.size > 0 }

  bytes = try file.slice(at, file.size)
  header = try read_header(bytes, listing_magic, fields_at: 8, name_at: 46)
  comment_size = try bytes.le16(32)
  Header { ..header, size: header.size + comment_size }
}

fn read_header(bytes: [u8], start: Str, fields_at: u8, name_at: u8) -> Header? {
  from bytes

  if not bytes.starts_with(start) { return none }
  fields = try bytes.slice(fields_at, Int(fields_at) + 24)
  extra_at = Int(name_at) + fields.load_le16(20)
  size = extra_at + fields.load_le16(22)
  Header {
    size,
    flags: fields.load_le16(0),
    method: fields.load_le16(2),
    packed_size: fields.load_le32(12),
    unpacked_size: fields.load_le32(16),
    name: try bytes.slice(name_at, extra_at),
    extra: try bytes.slice(extra_at, size),
  }
}

fn Header.data_size(self) -> Size? { @in_full(@packed_size, [@unpacked_size]) }

fn Header.start(self, offset: u32) -> Size? { @in_full(offset, [@unpacked_size, @packed_size]) }

// The ZIP64 field has just the numbers that were left to it, so those before this one set its
// place.
fn Header.in_full(self, number: u32, earlier: [u32]) -> Size? {
  if number != see_zip64 { return Size(number) }
  field = try Fields { rest: @extra, id: zip64_field }.first()
  Size.of(try field.le64(8 * earlier.count(other => other == see_zip64)))
}

// A header's extra fields that have this id.
type Fields { rest: [u8], id: u16 }

Fields is Iterator {
  fn next(edit self) -> [u8]? {
    claim if result is not none { @rest.size < old @rest.size }

    loop {
      decreases @rest.size

      id = try @rest.le16(0)
      field = try @rest.slice(4, 4 + Int(try @rest.le16(2)))
      @rest = @rest[4 + field.size..]
      if id == @id { return field }
    }
  }
}
