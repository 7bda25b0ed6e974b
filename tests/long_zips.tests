// Tries signatures.txt on ZIP files whose entries lie far in, on both sides of the look limit.

import random { Rng }
import ../gate { Download, Status }
import ../src/policy { Action }
import ../src/zip_writer { Item, stored_item, zip_of }
import ./downloading { decide }
import ./drawing { pick }
import ./sample_files { noise }
import ./supplied_table { draw_actions, family, policy_of }

const mib = 1 << 20
const too_large = "What's in it couldn't all be checked, because it's too large."

fn sheet() -> Item { stored_item("xl/worksheets/sheet1.xml", noise(2 * mib)) }

fn workbook(last_parts: [Item] = []) -> List<u8> {
  zip_of([stored_item("[Content_Types].xml"), stored_item("xl/workbook.xml"), sheet()] + last_parts)
}

test "a workbook whose macros follow a large sheet is refused, though it's renamed" {
  file = workbook([stored_item("xl/vbaProject.bin")])
  (status, words) = decide(family(64 * mib, :block), "a.xls", file)
  expect status == :refused
    and words.starts_with("This file looks like an Office file with macros.")

  (unseen_status, unseen_words) = decide(family(mib, :block), "a.xls", file)
  expect unseen_status == :refused and unseen_words.contains(too_large)
}

test "a large workbook passes if it fits in the limit, and otherwise gets every category's rule" {
  (limit, programs, archives, expected) = each(
    (64 * mib, Action.block, Action.ask, Status.passing),
    (mib, :block, :ask, :refused),
    (mib, :ask, :ask, :paused),
    (mib, :allow, :ask, :paused),
    (mib, :allow, :block, :refused),
    (mib, :allow, :allow, :passing),
  )

  (status, words) = decide(family(u32(limit), programs, archives), "a.xlsx", workbook())
  expect status == expected and words.starts_with("This file looks like an Excel workbook.")
  expect words.contains(too_large) == (expected is not :passing)
}

test "a workbook whose main part follows a large sheet isn't taken for an archive" {
  file = zip_of([stored_item("docProps/app.xml"), sheet(), stored_item("xl/workbook.xml")])
  expect decide(family(64 * mib, :block), "a.xlsx", file)
    == (:passing, "This file looks like an Excel workbook. The rules allow documents.")
}

test "an app whose manifest follows a large picture is refused, though archives are allowed" {
  manifest = each("META-INF/MANIFEST.MF", "AndroidManifest.xml", "AppxManifest.xml")
  file = zip_of([stored_item("title.png", noise(2 * mib)), stored_item(manifest)])
  expect decide(family(each(mib, 64 * mib), :block, :allow), "game.zip", file).0 == :refused
}

test "an archive passes if it just fits in the limit, and waits if it's a byte longer" {
  rest = 2_097_152 - zip_of([stored_item("a.png", noise(mib)), stored_item("b.png")]).size
  file = zip_of([stored_item("a.png", noise(mib)), stored_item("b.png", noise(rest))])
  expect decide(family(2_097_152, :ask, :allow), "photos.zip", file).0 == :passing

  (status, words) = decide(family(2_097_151, :ask, :allow), "photos.zip", file)
  expect status == :paused and words.ends_with("{too_large} Approval is needed for programs.")
}

test "a larger limit doesn't hold back a file that isn't a ZIP file" {
  var download = Download.new(family(64 * mib, :block), "a")
  expect download.push("GIF89a".pad_end(32_774, '.')).size == 32_774
}

test "a workbook that's longer than the limit is recognized by a main part anywhere within it" {
  file = zip_of([stored_item("docProps/app.xml"), sheet(), stored_item("xl/workbook.xml"), sheet()])
  expect decide(family(3 * mib, :allow, :allow), "a.xlsx", file)
    == (:passing, "This file looks like an Excel workbook. The rules allow documents.")
}

test "a ZIP file that waits because only its unseen part could give it a type says so" {
  file = zip_of([stored_item("docProps/app.xml"), sheet(), stored_item("word/document.xml")])
  words = "This file's type wasn't recognized. {too_large}"
  expect decide(family(mib, :allow, :allow), each("a", "a.docx"), file)
    == (:paused, "{words} Approval is needed for unknown types.")
}

// This would take hours if each push repeated a search.
test "a ZIP file may come a byte at a time" {
  (limit, expected) = each((mib, Status.refused), (64 * mib, :passing))
  expect decide(family(u32(limit), :block), "a.xlsx", workbook(), chunk_size: 1).0 == expected
}

const document_parts = ["word/document.xml", "xl/workbook.xml", "ppt/presentation.xml"]

const program_parts = [
  "xl/vbaProject.bin",
  "xl/macrosheets/sheet1.xml",
  "META-INF/MANIFEST.MF",
  "AndroidManifest.xml",
  "AppxManifest.xml",
]

table Start | first_entry: Str {
  office    | "[Content_Types].xml"
  e_book    | "mimetypeapplication/epub+zip"
  other     | "title.png"
}

// `ends` has the names of the later entries, and where each name ends.
data Zip { start: Start, ends: List<(Str, Int)>, bytes: List<u8> }

// The names and the file often end right at the limit, or a byte to one side.
fn draw_zip(edit rng: Rng, names: [Str], limit: Int) -> Zip {
  start = pick(edit rng, Start.all)
  var items: List<Item> = [stored_item(start.first_entry)], ends = List<(Str, Int)>()
  for name in names {
    pad(edit rng, edit items, entries_end(items), limit - stored_item(name).written().size)
    items.push(stored_item(name))
    ends.push((name, entries_end(items)))
  }

  pad(edit rng, edit items, zip_of(items).size, limit)
  Zip { start, ends, bytes: zip_of(items) }
}

fn entries_end(items: [Item]) -> Int { items.sum(listed => listed.written().size) }

fn pad(edit rng: Rng, edit items: List<Item>, size: Int, edge: Int) {
  wanted = pick(edit rng, [0, 0, rng.below(edge), edge - 1, edge, edge + 1, rng.below(2 * edge)])
  if wanted > size { items[items.size - 1].padding.grow_by(wanted - size, 0xaa) }
}

// The categories that the gate has to count, if it sees this much. The unseen part could hold any
// entry, but it can't change the first one, or take back one that was seen.
fn Zip.categories(self, limit: Int) -> List<Str> {
  seen = @ends.filter(((_, end)) => end <= limit).map(((name, _)) => name)
  is_long = @bytes.size > limit
  is_document = @start is :e_book or seen.any(name => document_parts.has(name))

  var categories = List<Str>()
  if is_long or seen.any(name => program_parts.has(name)) { categories.push("programs") }
  if is_long or @start is :other { categories.push("pictures") }
  if is_long { categories.push("music") }
  if is_long or is_document { categories.push("documents") }
  if is_long or @start is :other or not is_document { categories.push("archives") }

  // Only the unseen part could tell a document from an archive.
  if is_long and @start is :office and seen.is_empty() { categories.push("unknown types") }
  categories
}

test "a ZIP file gets the strictest rule of all that it is, or that its unseen part could make it" (
  seed: u64,
) {
  var rng = random.new(seed)
  limit = pick(edit rng, [mib, mib + 1 + rng.below(2 * mib)])
  zip = draw_zip(edit rng, rng.sample(document_parts[..] + program_parts, rng.below(4)), limit)

  actions = draw_actions(edit rng)
  applied = zip.categories(limit).map(category => actions.get(category) else Action.ask)
  policy = policy_of(actions, u32(limit))
  (status, words) = decide(policy, "a", zip.bytes, pick(edit rng, [Size(1500), 8 * mib]))
  expect status
    == if applied.has(:block) { :refused } else if applied.has(:ask) { :paused } else { :passing }

  expect words.contains(too_large) == (zip.bytes.size > limit and status is not :passing)
  expect not words.contains("It may be")
}

test "no name, padding or limit gets a packaged program past a block" (seed: u64) {
  var rng = random.new(seed)
  var names = rng.sample(document_parts, rng.below(3)) + [pick(edit rng, program_parts)]
  rng.shuffle(edit names)

  limit = mib + rng.below(2 * mib)
  name = pick(edit rng, ["a", "a.xls", "a.xlsx", "a.epub", "a.zip", "a.jpg"])
  file = draw_zip(edit rng, names, limit).bytes
  expect decide(family(u32(limit), :block, :allow), name, file).0 == :refused
}
