import ./zip_writer { Form, Item, each_form, item, split_marker, stored, unicode_name, zip_of }

fn entries(file: [u8]) -> List<Entry> fails Obstacle {
  found = places(file, 3).map(place => entry_at(file, place))
  if not found.all(entry => entry.sizes_agree()) { fail :damaged }
  found
}

fn names(file: [u8]) -> List<u8> { entries(file).map(entry => copy entry.name).join(" ") }

// Adds to a byte of the last record that begins with `start`.
fn changed(take file: List<u8>, start: Str, offset: Size, amount: Int = 1) -> List<u8> {
  at = (file.find_last_bytes(start) else panic("there's no such record")) + offset
  file[at] = u8.wrap(file[at] + amount)
  file
}

fn three(form: Form) -> List<Item> {
  [item("a", "first", form), item("b/", "", form), item("c", "third", form)]
}

test "entries are read in every form, with comments and extra fields" {
  var items = three(each_form())
  items[0].comment = "a note"
  items[2].extra = unicode_name("ç")
  file = zip_of(items, "another note")
  expect names(file) == "a b/ c"
  for index, entry in entries(file) {
    expect entry.data == items[index].data and entry.padded == entry.data
    expect entry.packing == if items[0].form.method == stored { :stored } else { :deflated }
    expect (entry.unicode_name else "") == if index == 2 { "ç" } else { "" }
  }
}

test "the directory may list the entries in any order" {
  file = zip_of([item("a"), item("b")])
  at = try file.find_bytes(listing_magic)
  expect names(concat([file[..at], file[at + 47..at + 94], file[at..at + 47], file[at + 94..]]))
    == "a b"
}

test "padding, appended bytes and a comment that looks like an end record aren't damage" {
  var items = three(each_form())
  items[each(0..3)].padding = List.filled(each(1, 4096), 0)
  file = zip_of(items, end_magic.pad_end(each(4, 22, 40), each('\0', 'x')))
  expect names(file + List.filled(each(0, 70_000), u8(0))) == "a b/ c"
}

test "a file that's cut short anywhere is damaged" {
  file = zip_of([item("a.zip", zip_of([item("b")]), each_form())])
  for size in 0..file.size { expect names(file[..size]) fails :damaged }
}

test "a second ZIP file, in the comment or after it, is damage" {
  (first, second) = (zip_of([item("a")]), zip_of([item("b", "", each_form())]))
  expect names(first + second) fails :damaged
  expect names(zip_of([item("a")], second)) fails :damaged
}

test "an end record that's wrong about the directory is damage" {
  amount = each(-2, 2)
  (short, long) = (zip_of(three(Form {})), zip_of(three(Form { is_zip64: true })))
  expect names(changed(each(short, long), end_magic, each(10, 12, 16), amount)) fails :damaged
  expect names(
    changed(long, zip64_end_magic, each(0, 4, 16, 20, 24, 32, 40, 48), amount)
  ) fails :damaged
  expect names(changed(long, zip64_locator_magic, each(0, 8), amount)) fails :damaged
}

test "so is a ZIP64 file that isn't plainly all on one disk" {
  (start, offset) = each(
    (zip64_locator_magic, 4),
    (zip64_locator_magic, 16),
    (end_magic, 4),
    (end_magic, 6),
    (end_magic, 8),
  )
  expect names(
    changed(zip_of(three(Form { is_zip64: true })), start, offset, each(-1, 1))
  ) fails :damaged
}

test "so is an end record in the comment, if a search from where it points finds a listing" {
  file = zip_of([item("a")], end_magic.pad_end(22, '\0'))
  expect names(changed(file, end_magic, 12, 22 + 47 + each(0, 1))) fails :damaged
}

// Gives the directory's size in the plain end record too, where the writer leaves it to ZIP64.
fn with_size(take file: List<u8>) -> List<u8> {
  size = file.load_le32(file.size - 58)
  file.store_le32(file.size - 10, size)
  file
}

test "a listing may be where a tool that ignores ZIP64 looks, but not one in a comment" {
  first = item("a", "", Form { is_zip64: true })
  expect names(with_size(zip_of([Item { ..first, comment: "." }, item("b")]))) == "a b"
  expect names(with_size(zip_of([Item { ..first, comment: ".{listing_magic}" }]))) fails :damaged
}

test "an inner ZIP file's end record is only damage if a tool could take it for the outer one's" {
  (is_zip64, front) = (each(false, true), each("", split_marker))
  (after, distance) = (each("", "."), each(0, 70_000))
  form = Form { method: stored, is_zip64 }
  items = [item("a", zip_of([item("c")]), form), item("b", "x".repeat(distance), form)]
  file = concat([zip_of(items, front: front), after])
  if after != "" and distance == 0 and (is_zip64 or front != "") {
    expect names(file) fails :damaged
  } else {
    expect names(file) == "a b"
  }
}

test "an entry that's left out of the directory is damage" {
  var items = three(each_form())
  items[0].padding = List.filled(each(0, 3), 0)
  items[each(0..3)].is_listed = false
  expect names(zip_of(items)) fails :damaged
}

test "an overstated size doesn't hide an entry that's left out" {
  (first, hidden) = (item("a", "first", each_form()), Item { ..item("b"), is_listed: false })
  file = zip_of([first, hidden])
  data_end = (try file.find_bytes(first.data)) + first.data.size
  covered = (try file.find_bytes(listing_magic)) - data_end
  offset = if first.form.is_zip64 { 59 } else { 20 }
  expect names(changed(file, listing_magic, offset, covered)) fails :damaged
}

fn unmarked(entry: Item) -> Item { Item { ..entry, has_late_marker: false } }

test "a header can't hide in padding that makes late sizes as long as wide ones" {
  entry = item("a", "first", Form { has_late_sizes: true })
  expect names(zip_of([Item { ..entry, padding: concat([magic, "...."]) }])) fails :damaged
}

test "late sizes needn't be marked, and their header may give either size or neither" {
  entry = item("a", "first", Form { is_zip64: each(false, true), has_late_sizes: true })
  early: List<Int> = [each(0, 5, 0xffff_ffff), each(0, entry.data.size, 0xffff_ffff)]
  expect names(zip_of([Item { ..each(entry, unmarked(entry)), header_sizes: early }])) == "a"
}

test "an empty entry's late sizes are checked too" {
  entry = item("a", "", Form { ..each_form(), has_late_sizes: true })
  expect names(zip_of([Item { ..entry, late_sizes: [1, entry.data.size] }])) fails :damaged
}

test "late sizes that would end a stored entry early, or in the next one, are damage" {
  form = Form { method: stored, is_zip64: each(false, true), has_late_sizes: true }
  header_size = if form.is_zip64 { 51 } else { 31 }
  expect names(zip_of([
    item("a", item("a", "abc", form).written()[header_size..], form),
  ])) fails :damaged

  first = unmarked(item("a", "", form))
  distance = first.written().size
  ending = copy item("a", "x".repeat(distance), form).written()[header_size + distance..]
  expect names(zip_of([first, item("b", ending, form)])) fails :damaged
  expect names(zip_of([first, item("bc", ending, form)])) == "a bc"
}

test "the entries of an inner ZIP file aren't taken for ones that are left out" {
  expect names(zip_of([item("a.zip", zip_of(three(each_form())), each_form())])) == "a.zip"
}

test "a header that disagrees with the directory about a name or a method is damage" {
  file = zip_of([Item { ..item("a", "", each_form()), extra: unicode_name("b") }])
  (start, offset) =
    each((magic, 8), (magic, 30), (magic, 40), (listing_magic, 10), (listing_magic, 46))
  expect names(changed(file, start, offset)) fails :damaged
}

test "entries that overlap each other or the directory are damage" {
  var items = three(each_form())
  items[each(0..3)].packed_size += if items[0].form.has_late_sizes { 25 } else { 1 }
  expect names(zip_of(items)) fails :damaged

  twins = zip_of([item("a"), item("a")])
  expect names(twins) == "a a"
  expect names(changed(twins, listing_magic, 42, -item("a").written().size)) fails :damaged
}

test "an entry is encrypted if either header says so, whatever its method" {
  file = zip_of([item("a", "", Form { method: 99 })])
  (start, offset) = each((magic, 6), (listing_magic, 8))
  expect entries(file)[0].packing == :other
  expect entries(changed(file, start, offset))[0].packing == :encrypted
}

test "more entries than there's room for are too many" {
  expect names(zip_of(three(Form {}) + [item("d")])) fails :too_large
}
