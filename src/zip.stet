// Reads the entries of a ZIP file that's all in memory. Some tools go by its directory and some by
// its entries' headers, so a file is damaged if those would find different entries.

must not panic

// Why a ZIP file can't all be checked.
pub type Obstacle = locked | unfamiliar | damaged | too_large

pub type Packing = stored | deflated | encrypted | other

// Some tools save an entry under its `unicode_name`. `padded` is the data together with any bytes
// after it that belong to nothing. There's no `unpacked_size` if its stated sizes disagree.
pub data Entry {
  name: [u8],
  is_from_dos: Bool,
  unicode_name: [u8]?,
  packing: Packing,
  data: [u8],
  padded: [u8],
  unpacked_size: Size?,
}

// Where an entry is listed, where its header is, and where the next one or the directory begins. It
// `precedes_stray_header` if anything later in the file looks like a header, and isn't listed.
pub type Place {
  listed_at: Size,
  start: Size,
  end: Size,
  pub readonly precedes_stray_header: Bool = false,
}

// What an entry's header and its line in the directory both say. `size` is that of the header.
data Header {
  size: Size,
  flags: u16,
  method: u16,
  name: [u8],
  extra: [u8],
  packed_size: u32,
  unpacked_size: u32,
  // Only the directory has this.
  offset: u32 = 0,
}

data Sizes { packed: Size, unpacked: Size }

data Directory { start: Size, end: Size, count: u64 }

// The record at `at`, which says where the directory is. `end` is where its comment ends.
data EndRecord {
  at: Size,
  end: Int,
  is_zip64: Bool,
  disks: [u16; 2],
  counts: [u16; 2],
  size: u32,
  start: u32,
}

// Each entry's header begins with this.
pub const magic = "PK\u{3}\u{4}"

// `zip -s` puts this before the first entry, even if it doesn't have to split the file.
pub const split_magic = "PK\u{7}\u{8}"

const listing_magic = "PK\u{1}\u{2}"
const end_magic = "PK\u{5}\u{6}"
const zip64_end_magic = "PK\u{6}\u{6}"
const zip64_locator_magic = "PK\u{6}\u{7}"
const late_sizes_magic = "PK\u{7}\u{8}"

const encrypted_flag = 1
const late_sizes_flag = 8
const zip64_field = 0x0001
const unicode_name_field = 0x7075

// A number that's given in full elsewhere.
const see_zip64 = 0xffff_ffff

// How much of a file's end a tool may search for an end record.
const end_search = 65 << 10

// Returns the place of each entry, in the file's order.
pub fn places(file: [u8], max_entries: Size) -> List<Place> fails Obstacle {
  claim if succeeds { result.size <= max_entries }

  directory = find_directory(file) else fail :damaged
  var found = List<Place>(), at = directory.start
  while at < directory.end {
    header = listing_at(file, at) else fail :damaged
    start = header.start() else fail :damaged
    if start >= directory.start or header.size > directory.end - at { fail :damaged }
    if found.size == max_entries { fail :too_large }
    found.push(Place { listed_at: at, start, end: directory.start })
    at += header.size
  }

  found.sort_by(place => place.start)
  first_start = if file.starts_with(split_magic) { split_magic.size } else { 0 }
  if found.size != directory.count or found.first()?.start != some(first_start) { fail :damaged }
  if has_misplaced_late_sizes(file, found) or would_mislead_unzip(file, found) { fail :damaged }

  var end = directory.start, has_stray_header = has_header_in(file, end, file.size)
  for edit place in reverse found {
    has_stray_header = has_stray_header or has_header_in(file, place.start + 1, end)
    place.precedes_stray_header = has_stray_header
    place.end = end
    end = place.start
  }

  found
}

// Returns none if the entry is damaged, or if one that isn't listed follows it.
pub fn entry_at(file: [u8], place: Place) -> Entry? {
  listed = try listing_at(file, place.listed_at)
  room = try file.slice(place.start, place.end)
  local = try header_at(room, 0)
  if local.name != listed.name or local.method != listed.method { return none }

  body = try room.slice(local.size, room.size)
  sizes = try listed.sizes()
  data = try body.slice(0, sizes.packed)
  after = body[data.size..]
  packing = packing_of(local.flags | listed.flags, listed.method)
  late_length = if local.has_late_sizes() { local.late_length(sizes, after) } else { some(0) }
  unpacked_size = if late_length is not none and local.agrees_with(sizes) {
    some(sizes.unpacked)
  } else {
    none
  }

  has_padding = late_length != some(after.size)
  if has_padding and after.contains(magic) { return none }

  var unicode_name: [u8]? = none
  for extra in [listed.extra, local.extra] {
    for field in Fields { rest: extra, id: unicode_name_field } {
      name = field.slice(5, field.size) else continue
      if unicode_name is some(other) and other != name { return none }
      unicode_name = name
    }
  }

  // An empty entry's late sizes aren't the start of a file that `zip -s` wrote.
  is_empty = local.has_late_sizes() and data.is_empty() and body.starts_with(late_sizes_magic)
  padded = if has_padding and not is_empty { body } else { data }

  // The system that wrote it is DOS, OS/2 or Windows NT.
  is_from_dos = file.get(place.listed_at + 5) is some(0 | 6 | 11)
  Entry { name: listed.name, is_from_dos, unicode_name, packing, data, padded, unpacked_size }
}

fn packing_of(flags: u16, method: u16) -> Packing {
  if (flags & encrypted_flag) != 0 { return :encrypted }
  match method {
    0 => :stored
    8 => :deflated
    else => :other
  }
}

// Whether late sizes of this width give the same. They begin with their checksum.
fn Sizes.are_in(self, late: [u8], is_wide: Bool) -> Bool {
  if is_wide {
    late.size >= 20 and late.load_le64(4) == @packed and late.load_le64(12) == @unpacked
  } else {
    late.size >= 12 and late.load_le32(4) == @packed and late.load_le32(8) == @unpacked
  }
}

// A tool that goes by the headers ends a stored entry at any late sizes that give its length so
// far, even in another entry. One pass finds those for all the entries.
fn has_misplaced_late_sizes(file: [u8], places: [Place]) -> Bool {
  var rest = file
  loop {
    decreases rest.size

    (_, after) = rest.cut_bytes(late_sizes_magic)
    rest = after else return false
    size = rest.le32(4) else return false
    sizes = Sizes { packed: size, unpacked: size }
    if not (sizes.are_in(rest, is_wide: false) or sizes.are_in(rest, is_wide: true)) { continue }

    data_at = file.size - rest.size - late_sizes_magic.size - size
    place = places.get(places.partition_point(other => other.start < data_at) - 1) else continue
    local = header_at(file, place.start) else continue
    if place.start + local.size == data_at
        and local.has_late_sizes()
        and packing_of(local.flags, local.method) is :stored
        and listing_at(file, place.listed_at)?.sizes()?.packed != some(size) {
      return true
    }
  }
}

// Once it has met a size of exactly `see_zip64`, `unzip` may take another entry's ZIP64 field to
// begin with an unpacked size, and so misread the numbers that it does have.
fn would_mislead_unzip(file: [u8], places: [Place]) -> Bool {
  var has_that_size = false, has_other_start = false
  for place in places {
    listed = listing_at(file, place.listed_at) else continue
    local = header_at(file, place.start) else continue
    has_that_size = has_that_size or listed.sizes()?.unpacked == some(see_zip64)
    has_other_start = has_other_start or listed.skips_unpacked_size() or local.skips_unpacked_size()
  }

  has_that_size and has_other_start
}

fn has_header_in(file: [u8], start: Int, end: Int) -> Bool {
  file.slice(start, end) is some(bytes) and bytes.contains(magic)
}

fn has_at(bytes: [u8], at: Int, pattern: [u8]) -> Bool {
  bytes.slice(at, bytes.size) is some(rest) and rest.starts_with(pattern)
}

// Returns none unless tools would all find the same one.
fn find_directory(file: [u8]) -> Directory? {
  record = try last_end_record(file, file.size)

  // Java passes over a record whose comment doesn't end the file, unless it shows, without ZIP64,
  // that an entry begins the file. Go passes over one whose comment is cut short.
  is_plain = not record.is_zip64 and file.starts_with(magic)
  if (record.end > file.size or (record.end < file.size and not is_plain))
      and last_end_record(file, record.at) is some(earlier)
      and earlier.at >= file.size - end_search {
    return none
  }

  if record.is_zip64 { return zip64_directory(file, record) }
  if record.start != record.at - record.size { return none }
  Directory { start: record.start, end: record.at, count: record.counts[1] }
}

// One that leads to no directory is just bytes in a comment or an entry. A tool looks for the
// directory at its stated start, or from its stated size before the record.
fn last_end_record(file: [u8], before: Size) -> EndRecord? {
  last_listing = try file.find_last_bytes(listing_magic)
  var rest = file.first_items(before)
  loop {
    decreases rest.size

    at = try rest.find_last_bytes(end_magic)
    rest = rest[..at]
    record = end_record_at(file, at) else continue
    if record.is_zip64
        or has_at(file, record.start, listing_magic)
        or (record.size > 0 and 0 <= at - record.size <= last_listing) {
      return record
    }
  }
}

fn end_record_at(file: [u8], at: Size) -> EndRecord? {
  fields = try file.slice(at, at + 22)
  EndRecord {
    at,
    end: at + fields.size + fields.load_le16(20),
    is_zip64: has_at(file, at - 20, zip64_locator_magic),
    disks: [fields.load_le16(4), fields.load_le16(6)],
    counts: [fields.load_le16(8), fields.load_le16(10)],
    size: fields.load_le32(12),
    start: fields.load_le32(16),
  }
}

// A tool ignores the two ZIP64 records if it dislikes any number in them, so each has to be right.
fn zip64_directory(file: [u8], record: EndRecord) -> Directory? {
  end = try Size.of(record.at - 76)
  long = try file.slice(end, end + 56)
  locator = try file.slice(end + 56, end + 76)
  (count, start) = (long.load_le64(32), try Size.of(long.load_le64(48)))

  is_in_place = long.starts_with(zip64_end_magic)
    and long.load_le64(4) == 44
    and long.load_le64(40) == end - start
    and locator.load_le64(8) == end
  is_one_disk = long.load_le64(16) == 0
    and long.load_le64(24) == count
    and locator.load_le32(4) == 0
    and locator.load_le32(16) == 1
  is_agreed = record.disks.all(disk => disk is 0xffff | 0)
    and record.counts.all(short => short == 0xffff or short == count)
    and (record.size == see_zip64 or record.size == end - start)
    and (record.start == see_zip64 or record.start == start)

  // A tool that doesn't know ZIP64 starts too far in, where only the second listing may begin.
  late_start = record.at - record.size
  has_second_directory = has_at(file, late_start, listing_magic)
    and late_start != start + (try listing_at(file, start)).size

  if not (is_in_place and is_one_disk and is_agreed) or has_second_directory { return none }
  Directory { start, end, count }
}

fn header_at(file: [u8], at: Size) -> Header? {
  read_header(try file.slice(at, file.size), magic, fields_at: 6, name_at: 30)
}

fn listing_at(file: [u8], at: Size) -> Header? {
  claim if result is some(header) { header.size > 0 }

  bytes = try file.slice(at, file.size)
  header = try read_header(bytes, listing_magic, fields_at: 8, name_at: 46)
  comment_size = try bytes.le16(32)
  Header { ..header, size: header.size + comment_size, offset: try bytes.le32(42) }
}

fn read_header(bytes: [u8], start: Str, fields_at: u8, name_at: u8) -> Header? {
  from bytes

  if not bytes.starts_with(start) { return none }
  fields = try bytes.slice(fields_at, Int(fields_at) + 24)
  extra_at = Int(name_at) + fields.load_le16(20)
  size = extra_at + fields.load_le16(22)
  Header {
    size,
    flags: fields.load_le16(0),
    method: fields.load_le16(2),
    packed_size: fields.load_le32(12),
    unpacked_size: fields.load_le32(16),
    name: try bytes.slice(name_at, extra_at),
    extra: try bytes.slice(extra_at, size),
  }
}

fn Header.has_late_sizes(self) -> Bool { (@flags & late_sizes_flag) != 0 }

fn Header.agrees_with(self, listed: Sizes) -> Bool {
  if not @has_late_sizes() { return @sizes() == some(listed) }

  // It may still give either size. Writers fill the others with zeros or ones.
  early = @sizes() else return true
  [0, see_zip64, listed.packed].has(early.packed)
    and [0, see_zip64, listed.unpacked].has(early.unpacked)
}

// Returns the length of the late sizes that come `after` an entry's data, if they're as listed.
fn Header.late_length(self, listed: Sizes, after: [u8]) -> Int? {
  late = after.strip_prefix(late_sizes_magic) else after
  marker = after.size - late.size

  // A ZIP64 field calls for wide ones, but Java writes those for a huge entry without one.
  if listed.are_in(late, is_wide: true) { return marker + 20 }
  if late.size >= 20 and @zip64_fields().first() is not none { return none }
  if listed.are_in(late, is_wide: false) { marker + 12 } else { none }
}

fn Header.zip64_fields(self) -> Fields { Fields { rest: @extra, id: zip64_field } }

fn Header.skips_unpacked_size(self) -> Bool {
  @unpacked_size != see_zip64 and (@packed_size == see_zip64 or @offset == see_zip64)
}

fn Header.sizes(self) -> Sizes? {
  [unpacked, packed] = try @in_full([Size(@unpacked_size), @packed_size])
  Sizes { packed, unpacked }
}

fn Header.start(self) -> Size? {
  [_, _, start] = try @in_full([Size(@unpacked_size), @packed_size, @offset])
  start
}

// The ZIP64 field has just the numbers that were left to it, in order. Returns none if tools could
// read it differently.
fn Header.in_full<n>(self, take numbers: [Size; n]) -> [Size; n]? {
  if not numbers.has(see_zip64) { return numbers }
  field = @zip64_fields().first() else return numbers
  if @zip64_fields().any(other => other != field) { return none }

  var unused = field
  for edit number in numbers {
    if number != see_zip64 { continue }
    number = try Size.of(try unused.le64(0))
    unused = unused[8..]
  }

  // If it has more, a tool may take it to have them all.
  if unused.size >= 8 {
    for index, number in numbers {
      if field.le64(8 * index) is some(other) and other != number { return none }
    }
  }

  numbers
}

// A header's extra fields that have this id.
type Fields { rest: [u8], id: u16 }

Fields is Iterator {
  fn next(edit self) -> [u8]? {
    claim if result is not none { @rest.size < old @rest.size }

    loop {
      decreases @rest.size

      id = try @rest.le16(0)
      field = try @rest.slice(4, 4 + Int(try @rest.le16(2)))
      @rest = @rest[4 + field.size..]
      if id == @id { return field }
    }
  }
}
