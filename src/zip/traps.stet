// Finds the ways in which a ZIP file can show a particular tool other entries than the gate sees.
// hosts/c/tools_test.py tries real tools on such files.

part of zip

// How much of a file's end a tool may search for an end record.
const end_search = 65 << 10

// Whether a tool could find another directory than this one.
fn has_misleading_end(file: [u8], record: EndRecord, directory: Directory) -> Bool {
  has_rival_end_record(file, record)
    or (record.is_zip64 and has_directory_without_zip64(file, record, directory))
}

// Java passes over a record whose comment doesn't end the file, unless it shows, without ZIP64,
// that an entry begins the file. Go passes over one whose comment is cut short.
fn has_rival_end_record(file: [u8], record: EndRecord) -> Bool {
  is_plain = not record.is_zip64 and file.starts_with(magic)
  may_be_passed_over = record.end > file.size or (record.end < file.size and not is_plain)
  may_be_passed_over
    and last_end_record(file, record.at) is some(earlier)
    and earlier.at >= file.size - end_search
}

// A tool that doesn't know ZIP64 starts too far in, where only the second listing may begin.
fn has_directory_without_zip64(file: [u8], record: EndRecord, directory: Directory) -> Bool {
  mistaken_start = record.at - record.size
  if not has_at(file, mistaken_start, listing_magic) { return false }
  first = listing_at(file, directory.start) else return true
  mistaken_start != directory.start + first.size
}

// Whether a tool could begin or end one of these entries somewhere else.
fn has_misleading_entries(file: [u8], places: [Place]) -> Bool {
  has_misplaced_late_sizes(file, places) or would_mislead_unzip(file, places)
}

// A tool that goes by the headers ends a stored entry at any late sizes that give its length so
// far, even in another entry. One pass finds those for all the entries.
fn has_misplaced_late_sizes(file: [u8], places: [Place]) -> Bool {
  var rest = file
  loop {
    decreases rest.size

    (_, after) = rest.cut_bytes(late_sizes_magic)
    rest = after else return false
    size = rest.le32(4) else return false
    sizes = Sizes { packed: size, unpacked: size }
    if not (sizes.are_in(rest, is_wide: false) or sizes.are_in(rest, is_wide: true)) { continue }

    data_at = file.size - rest.size - late_sizes_magic.size - size
    place = places.get(places.partition_point(other => other.start < data_at) - 1) else continue
    header = header_at(file, place.start) else continue
    if place.start + header.size == data_at
        and header.has_late_sizes()
        and packing_of(header.metadata.flags, header.metadata.method) is :stored
        and listing_at(file, place.listed_at)?.metadata.sizes()?.packed != some(size) {
      return true
    }
  }
}

// Once it has met a size of exactly `see_zip64`, `unzip` may take another entry's ZIP64 field to
// begin with an unpacked size, and so misread the numbers that it does have.
fn would_mislead_unzip(file: [u8], places: [Place]) -> Bool {
  places.any(place => has_size_of_see_zip64(file, place))
    and places.any(place => skips_unpacked_size(file, place))
}

fn has_size_of_see_zip64(file: [u8], place: Place) -> Bool {
  listing_at(file, place.listed_at)?.metadata.sizes()?.unpacked == some(see_zip64)
    and header_at(file, place.start) is not none
}

// Whether its listing or header leaves some number to the ZIP64 field, but not the unpacked size.
fn skips_unpacked_size(file: [u8], place: Place) -> Bool {
  listing = listing_at(file, place.listed_at) else return false
  header = header_at(file, place.start) else return false
  (listed, local) = (listing.metadata, header.metadata)
  (listed.unpacked_size != see_zip64 and [listed.packed_size, listing.offset].has(see_zip64))
    or (local.unpacked_size != see_zip64 and local.packed_size == see_zip64)
}

// A stray header is anything that looks like a header and isn't listed. It may be harmless, as in a
// stored inner ZIP file, but a tool that loses its place in an earlier entry could unpack it.
fn mark_stray_headers(file: [u8], edit places: [Place], directory: Directory) {
  var has_stray_header = has_header_in(file, directory.start, file.size)
  for edit place in reverse places {
    has_stray_header = has_stray_header or has_header_in(file, place.start + 1, place.end)
    place.precedes_stray_header = has_stray_header
  }
}

fn has_header_in(file: [u8], start: Int, end: Int) -> Bool {
  file.slice(start, end) is some(bytes) and bytes.contains(magic)
}
