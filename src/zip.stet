// Reads the entries of a ZIP file that's all in memory. Some tools go by its directory and some by
// its entries' headers, so a file is damaged if those would find different entries.

must not panic

part zip/records, zip/traps

// Why a ZIP file can't all be checked.
pub type Obstacle = locked | unfamiliar | damaged | too_large

pub type Packing = stored | deflated | encrypted | other

// Some tools save an entry under its `unicode_name`. `padded` is the data together with any bytes
// after it that belong to nothing. There's no `unpacked_size` if its stated sizes disagree.
pub data Entry {
  name: [u8],
  is_from_dos: Bool,
  unicode_name: [u8]?,
  packing: Packing,
  data: [u8],
  padded: [u8],
  unpacked_size: Size?,
}

// Where an entry is listed, where its header is, and where the next one or the directory begins. It
// `precedes_stray_header` if anything later in the file looks like a header, and isn't listed.
pub type Place {
  listed_at: Size,
  start: Size,
  end: Size,
  pub readonly precedes_stray_header: Bool = false,
}

data Directory { start: Size, end: Size, count: u64 }

// Returns the place of each entry, in the file's order.
pub fn places(file: [u8], max_entries: Size) -> List<Place> fails Obstacle {
  claim if succeeds { result.size <= max_entries }

  directory = find_directory(file) else fail :damaged
  var found = listed_places(file, directory, max_entries)
  first_start = if file.starts_with(split_magic) { split_magic.size } else { 0 }
  if found.size != directory.count or found.first()?.start != some(first_start) { fail :damaged }
  if has_misleading_entries(file, found) { fail :damaged }

  mark_stray_headers(file, edit found, directory)
  found
}

// Returns none unless tools would all find the same one.
fn find_directory(file: [u8]) -> Directory? {
  record = try last_end_record(file, file.size)
  directory = try if record.is_zip64 {
    zip64_directory(file, record)
  } else {
    plain_directory(record)
  }

  if has_misleading_end(file, record, directory) { return none }
  directory
}

// One that leads to no directory is just bytes in a comment or an entry. A tool looks for the
// directory at its stated start, or from its stated size before the record.
fn last_end_record(file: [u8], before: Size) -> EndRecord? {
  last_listing = try file.find_last_bytes(listing_magic)
  var rest = file.first_items(before)
  loop {
    decreases rest.size

    at = try rest.find_last_bytes(end_magic)
    rest = rest[..at]
    record = end_record_at(file, at) else continue
    if record.is_zip64
        or has_at(file, record.start, listing_magic)
        or (record.size > 0 and 0 <= at - record.size <= last_listing) {
      return record
    }
  }
}

fn plain_directory(record: EndRecord) -> Directory? {
  if record.start != record.at - record.size { return none }
  Directory { start: record.start, end: record.at, count: record.counts[1] }
}

// A tool ignores the two ZIP64 records if it dislikes any number in them, so each has to be right.
fn zip64_directory(file: [u8], record: EndRecord) -> Directory? {
  long = try zip64_end_before(file, record)
  locator = try zip64_locator_before(file, record)

  is_in_place = long.size == long.at - long.start and locator.end_at == long.at
  is_one_disk = long.disks == [0, 0]
    and long.counts[0] == long.counts[1]
    and locator.disk == 0
    and locator.disk_count == 1
  if not (is_in_place and is_one_disk and record.agrees_with(long)) { return none }
  Directory { start: long.start, end: long.at, count: long.counts[1] }
}

// Whether each number is the same, or is left to the ZIP64 record of a file that's on one disk.
fn EndRecord.agrees_with(self, long: Zip64End) -> Bool {
  @disks.all(disk => disk == short_see_zip64 or disk == 0)
    and @counts.all(count => count == short_see_zip64 or count == long.counts[1])
    and (@size == see_zip64 or @size == long.size)
    and (@start == see_zip64 or @start == long.start)
}

fn listed_places(file: [u8], directory: Directory, max_entries: Size) -> List<Place>
    fails Obstacle {
  claim if succeeds { result.size <= max_entries }

  var found = List<Place>(), at = directory.start
  while at < directory.end {
    listing = listing_at(file, at) else fail :damaged
    start = listing.start() else fail :damaged
    if start >= directory.start or listing.size > directory.end - at { fail :damaged }
    if found.size == max_entries { fail :too_large }
    found.push(Place { listed_at: at, start, end: directory.start })
    at += listing.size
  }

  found.sort_by(place => place.start)
  for index in 1..found.size { found[index - 1].end = found[index].start }
  found
}

// Returns none if the entry is damaged, or if one that isn't listed follows it.
pub fn entry_at(file: [u8], place: Place) -> Entry? {
  listing = try listing_at(file, place.listed_at)
  room = try file.slice(place.start, place.end)
  header = try header_at(room, 0)
  (listed, local) = (listing.metadata, header.metadata)
  if local.name != listed.name or local.method != listed.method { return none }

  body = try room.slice(header.size, room.size)
  sizes = try listed.sizes()
  data = try body.slice(0, sizes.packed)
  after = body[data.size..]
  packing = packing_of(local.flags | listed.flags, listed.method)
  late_length = header.late_length(sizes, after)
  unpacked_size = if late_length is not none and header.agrees_with(sizes) {
    some(sizes.unpacked)
  } else {
    none
  }

  has_padding = late_length != some(after.size)
  if has_padding and after.contains(magic) { return none }

  var unicode_name: [u8]? = none
  for extra in [listed.extra, local.extra] {
    for field in Fields { rest: extra, id: unicode_name_field } {
      name = field.slice(5, field.size) else continue
      if unicode_name is some(other) and other != name { return none }
      unicode_name = name
    }
  }

  // An empty entry's late sizes aren't the start of a file that `zip -s` wrote.
  is_empty = header.has_late_sizes() and data.is_empty() and body.starts_with(late_sizes_magic)
  padded = if has_padding and not is_empty { body } else { data }

  is_from_dos = listing.is_from_dos()
  Entry { name: listed.name, is_from_dos, unicode_name, packing, data, padded, unpacked_size }
}

fn Header.agrees_with(self, listed: Sizes) -> Bool {
  if not @has_late_sizes() { return @metadata.sizes() == some(listed) }

  // It may still give either size. Writers fill the others with zeros or ones.
  early = @metadata.sizes() else return true
  [0, see_zip64, listed.packed].has(early.packed)
    and [0, see_zip64, listed.unpacked].has(early.unpacked)
}
