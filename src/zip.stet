// Finds the entries of a ZIP file that's all in memory. Some tools go by its directory and some by
// its entries' headers, so a file is damaged if those would find different entries. Every call that
// finds damage fails with `:damaged`.

must not panic

part zip/records, zip/sizes, zip/traps

import ./inflate { Inflater }

// Why a ZIP file can't all be checked.
pub type Obstacle = locked | unfamiliar | damaged | too_large

pub type Packing = stored | deflated | encrypted | other

// Some tools save an entry under its `unicode_name`. `padded` is the data together with any bytes
// after it that belong to nothing.
pub type Entry {
  pub readonly name: [u8],
  pub readonly is_from_dos: Bool,
  pub readonly unicode_name: [u8]?,
  pub readonly packing: Packing,
  pub readonly data: [u8],
  pub readonly padded: [u8],
  // The rest is for checking its sizes.
  listed_sizes: Sizes,
  header: Header,
  after_data: [u8],
  precedes_stray_header: Bool,
}

// Where an entry is listed, where its header is, and where the next one or the directory begins. It
// `precedes_stray_header` if anything later in the file looks like a header, and isn't listed.
pub type Place { listed_at: Size, start: Size, end: Size, precedes_stray_header: Bool = false }

data Directory { start: Size, end: Size, count: u64 }

// Returns the place of each entry, in the file's order.
pub fn places(file: [u8], max_entries: Size) -> List<Place> fails Obstacle {
  claim if succeeds { result.size <= max_entries }

  directory = find_directory(file) else fail :damaged
  var found = listed_places(file, directory, max_entries)
  first_start = if file.starts_with(split_magic) { split_magic.size } else { 0 }
  if found.size != directory.count or found.first()?.start != some(first_start) { fail :damaged }
  if has_misleading_entries(file, found) { fail :damaged }

  mark_stray_headers(file, edit found, directory)
  found
}

// Returns none unless tools would all find the same one.
fn find_directory(file: [u8]) -> Directory? {
  record = try last_end_record(file, file.size)
  directory = try if record.is_zip64 {
    zip64_directory(file, record)
  } else {
    plain_directory(record)
  }

  if has_misleading_end(file, record, directory) { return none }
  directory
}

// One that leads to no directory is just bytes in a comment or an entry. A tool looks for the
// directory at its stated start, or from its stated size before the record.
fn last_end_record(file: [u8], before: Size) -> EndRecord? {
  last_listing = try file.find_last_bytes(listing_magic)
  var rest = file.first_items(before)
  loop {
    decreases rest.size

    at = try rest.find_last_bytes(end_magic)
    rest = rest[..at]
    record = end_record_at(file, at) else continue
    if record.is_zip64
        or has_at(file, record.start, listing_magic)
        or (record.size > 0 and 0 <= at - record.size <= last_listing) {
      return record
    }
  }
}

fn plain_directory(record: EndRecord) -> Directory? {
  if record.start != record.at - record.size { return none }
  Directory { start: record.start, end: record.at, count: record.counts[1] }
}

// A tool ignores the two ZIP64 records if it dislikes any number in them, so each has to be right.
fn zip64_directory(file: [u8], record: EndRecord) -> Directory? {
  long = try zip64_end_before(file, record)
  locator = try zip64_locator_before(file, record)

  is_in_place = long.size == long.at - long.start and locator.end_at == long.at
  is_one_disk = long.disks == [0, 0]
    and long.counts[0] == long.counts[1]
    and locator.disk == 0
    and locator.disk_count == 1
  if not (is_in_place and is_one_disk and record.agrees_with(long)) { return none }
  Directory { start: long.start, end: long.at, count: long.counts[1] }
}

// Whether each number is the same, or is left to the ZIP64 record of a file that's on one disk.
fn EndRecord.agrees_with(self, long: Zip64End) -> Bool {
  @disks.all(disk => disk == short_see_zip64 or disk == 0)
    and @counts.all(count => count == short_see_zip64 or count == long.counts[1])
    and (@size == see_zip64 or @size == long.size)
    and (@start == see_zip64 or @start == long.start)
}

fn listed_places(file: [u8], directory: Directory, max_entries: Size) -> List<Place>
    fails Obstacle {
  claim if succeeds { result.size <= max_entries }

  var found = List<Place>(), at = directory.start
  while at < directory.end {
    listing = listing_at(file, at) else fail :damaged
    start = listing.start() else fail :damaged
    if start >= directory.start or listing.size > directory.end - at { fail :damaged }
    if found.size == max_entries { fail :too_large }
    found.push(Place { listed_at: at, start, end: directory.start })
    at += listing.size
  }

  found.sort_by(place => place.start)
  for index in 1..found.size { found[index - 1].end = found[index].start }
  found
}

// Fails if the entry can't be read, or if one that isn't listed follows it. Its sizes are checked
// later, by the calls in zip/sizes.stet.
pub fn entry_at(file: [u8], place: Place) -> Entry fails Obstacle {
  listing = listing_at(file, place.listed_at) else fail :damaged
  room = file.slice(place.start, place.end) else fail :damaged
  header = header_at(room, 0) else fail :damaged
  (listed, local) = (listing.metadata, header.metadata)
  if local.name != listed.name or local.method != listed.method { fail :damaged }

  body = room.slice(header.size, room.size) else fail :damaged
  sizes = listed.sizes() else fail :damaged
  if sizes.packed > body.size { fail :damaged }

  Entry {
    name: listed.name,
    is_from_dos: listing.is_from_dos(),
    unicode_name: unicode_name_in(listed.extra, local.extra),
    packing: packing_of(local.flags | listed.flags, listed.method),
    data: body[..sizes.packed],
    padded: padded_data(header, sizes, body),
    listed_sizes: sizes,
    header,
    after_data: body[sizes.packed..],
    precedes_stray_header: place.precedes_stray_header,
  }
}

// Fails if the extra fields give two different ones.
fn unicode_name_in(listed_extra: [u8], local_extra: [u8]) -> [u8]? fails Obstacle {
  var found: [u8]? = none
  for extra in [listed_extra, local_extra] {
    for field in Fields { rest: extra, id: unicode_name_field } {
      name = field.slice(unicode_name_at, field.size) else continue
      if found is some(other) and other != name { fail :damaged }
      found = name
    }
  }

  found
}

// `body` is all that lies between this header and the next. Fails if its padding hides a header.
fn padded_data(header: Header, sizes: Sizes, body: [u8]) -> [u8] fails Obstacle {
  from body
  require sizes.packed <= body.size

  (data, after) = (body[..sizes.packed], body[sizes.packed..])
  if header.late_length(sizes, after) == some(after.size) { return data }
  if after.contains(magic) { fail :damaged }

  // An empty entry's late sizes aren't the start of a file that `zip -s` wrote.
  is_empty = header.has_late_sizes() and data.is_empty() and body.starts_with(late_sizes_magic)
  if is_empty { data } else { body }
}
