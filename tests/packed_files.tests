// Tries the gate on ZIP files, and on what's packed in them.

import ../gate { Status }
import ../src/helpers { rule }
import ../src/policy { Policy }
import ../src/zip_writer {
  Form, Item, bzip2, each_form, item, split_marker, stored, stored_item, zip_of,
}
import ./downloading { decide }
import ./sample_files { jpeg, program }
import ./supplied_table { family, table_text }

const limit = 64 << 20
const archive = "This file looks like a ZIP archive."
const document = "This file looks like a Word document."
const has_program = "It contains a Windows program."
const has_game = "It contains a Linux program."
const unchecked = "What's in it couldn't all be checked, because"

fn asking(look_limit: u32 = limit) -> Policy { family(look_limit, :ask) }
fn strict(look_limit: u32 = limit) -> Policy { family(look_limit, :block, :allow) }

fn passed() -> (Status, Text) { (:passing, "{archive} The rules allow archives.") }
fn refused(why: Str) -> (Status, Text) { (:refused, "{archive} {why} The rules block programs.") }
fn too_large() -> (Status, Text) { refused("{unchecked} it's too large.") }
fn damaged() -> (Status, Text) { refused("{unchecked} it's damaged.") }
fn locked() -> (Status, Text) { refused("{unchecked} it's locked with a password.") }
fn unfamiliar() -> (Status, Text) { refused("{unchecked} it's packed in an unfamiliar way.") }

fn has_name(extension: Str, description: Str) -> Text {
  "It contains a file whose name ends in .{extension},"
    + " so the computer may open that as {description}."
}

fn has_script() -> (Status, Text) { refused(has_name("bat", "a Windows script")) }

fn game() -> Item { item("game", "\u{7f}ELF") }

fn essay(added: [Item] = []) -> List<u8> {
  parts: List<Item> = [item("[Content_Types].xml", "<Types/>"), item("word/document.xml", "<w/>")]
  zip_of(parts + [item("word/media/image1.jpg", jpeg())] + added)
}

test "a program in an archive is found, whatever it's called and however it's packed" {
  form = each_form()
  file = zip_of([item("readme.txt", "Have fun!", form), item("cat.jpg", program(), form)])
  expect decide(asking(), "game.zip", file)
    == (:paused, "{archive} {has_program} Approval is needed for archives and programs.")
  expect decide(strict(), "game.zip", file) == refused(has_program)
}

test "a script is found by its name, of which only the extension is quoted" {
  expect decide(strict(), "fun.zip", zip_of([item("tools/RUN.BAT", "@echo off")])) == has_script()
}

test "a script is found by the name that unpacking would tidy it to" {
  names = [
    "run.bat;1",
    "run.bat;",
    "run.b\u{1}at",
    "run.bat\u{7f}",
    "RUN.B\u{1}AT.;12",
    "run.bat/.",
    "run.bat/./..",
    `run.bat\.`,
  ]

  for name in names.map(name => copy name.bytes) + [concat(["run.b", [255], "at"])] {
    expect decide(strict(), "a.zip", zip_of([item(name, "@echo off")])) == has_script()
    expect decide(strict(), "a.zip", zip_of([item(concat([name, "/"]))])) == passed()
  }
}

test "tidying finds no script in a harmless name, or in a download's own" {
  name = each("notes.txt;1", "run.bat;x", "run.bat/a.txt")
  expect decide(strict(), "run.bat;1", zip_of([item(name, "@echo off")])) == passed()
}

test "a document passes, unless a program is added to it" {
  expect decide(asking(), "essay.docx", essay())
    == (:passing, "{document} The rules allow documents.")
  expect decide(asking(), "essay.docx", essay([item("game.exe", program())]))
    == (:paused, "{document} {has_program} Approval is needed for programs.")
}

test "folders, empty files, plain text and documents don't stop an archive" {
  items = [item("node.js/"), item("empty"), item("notes.txt", "Hi"), item("essay.docx", essay())]
  expect decide(strict(), "homework.zip", zip_of(items, "For Monday")) == passed()
}

fn nested(entry: Item) -> List<u8> {
  zip_of([item("b.zip", zip_of([item("c.zip", zip_of([entry]))]))])
}

test "ZIP files are opened three deep" {
  picture = item("cat.jpg", jpeg())
  expect decide(strict(), "a.zip", nested(picture)) == passed()
  expect decide(strict(), "a.zip", nested(item("cat.jpg", program()))) == refused(has_program)
  expect decide(strict(), "a.zip", nested(item("d.zip", zip_of([picture])))) == too_large()
}

test "a ZIP file that can't be checked may hold any type, and the parent is told why" {
  picture = item("cat.jpg", jpeg())
  (file, reason) = each(
    (zip_of([Item { ..picture, is_encrypted: true }]), "it's locked with a password"),
    (zip_of([item("cat.jpg", "BZh9", Form { method: bzip2 })]), "it's packed in an unfamiliar way"),
    (picture.written(), "it's damaged"),
  )

  expect decide(asking(), "photos.zip", file)
    == (:paused, "{archive} {unchecked} {reason}. Approval is needed for archives and programs.")
  expect decide(strict(), "photos.zip", file) == refused("{unchecked} {reason}.")
  expect decide(family(limit, :allow, :allow), "photos.zip", file) == passed()
}

test "20,000 entries are checked, and one more is too many" {
  empty = item("")
  items = List.filled_by(20_001, index => Item { ..empty, name: "{index}.txt".into_bytes() })
  expect decide(strict(), "many.zip", zip_of(items[..20_000])) == passed()
  expect decide(strict(), "many.zip", zip_of(items)) == too_large()
}

test "the download and the ZIP files in it share the look limit" {
  inner = essay()
  file = zip_of([item("essay.docx", inner)])
  expect decide(strict(u32(file.size + inner.size)), "pack.zip", file) == passed()
  expect decide(strict(u32(file.size + inner.size - 1)), "pack.zip", file) == too_large()
  expect decide(asking(100_000), "essay.docx", inner)
    == (
      :paused,
      "{document} {unchecked} it's too large. Approval is needed for archives and programs.",
    )
}

test "the download's own categories come first, and the others follow in the table's order" {
  policy = Policy.new(table_text, [], 100_000)
  items: List<Item> = [
    item("a", program()),
    item("b", "%PDF-"),
    item("c", "GIF89a"),
    item("d", "fLaC"),
  ]
  expect decide(policy, "a.mp3", zip_of(items + [item("e.tar"), item("f.sh")])).1
    == "{archive} Its name ends in .mp3, so the computer may open it as MP3 music."
      + " It contains a GIF picture. It contains a PDF document. {has_program}"
      + " Approval is needed for archives and music and pictures and documents and programs."
  expect decide(policy, "a", essay()).1
    .ends_with("for documents and pictures and music and archives and programs.")
  expect decide(policy, each("a.jar", "a.exe"), essay()).1
    .ends_with("for documents and programs and pictures and music and archives.")
}

test "what was found is told along with what couldn't be checked, if it's why the file is stopped" {
  file = zip_of([Item { ..item("a.tar"), is_encrypted: true }, item("b", program())])
  expect decide(family(limit, :block), "a.zip", file)
    == refused("{has_program} {unchecked} it's locked with a password.")
}

// Its signatures are all answered by a ZIP file's first byte.
fn one_byte_policy(look_limit: u32) -> Policy {
  text = """
    type pictures "a picture"
      signature 1 at 0 "P"
    type programs "a program"
      signature 1 at 0 "M" and at 0 onward "X"
    """
  Policy.new(text, [rule("pictures", :allow), rule("programs", :block)], look_limit)
}

test "a ZIP file is opened even if the table doesn't know it" {
  (bytes, found) = each(
    (copy "MX", "a program"),
    (
      "M".repeat(1001),
      "a file that may be a program, but the part that would tell is too far in to check",
    ),
  )

  expect decide(one_byte_policy(1000), "a", zip_of([item("a", bytes)]), each(1, 3, 1000))
    == (:refused, "This file looks like a picture. It contains {found}. The rules block programs.")
}

test "a look limit that's shorter than a ZIP file's first four bytes doesn't hide one" {
  (policy, chunk_size) = (one_byte_policy(u32(each(1..=4))), Size(each(1..=5)))
  expect decide(policy, "a", zip_of([item("a", "MX")]), chunk_size).0 == :refused
  expect decide(policy, "a", each("PK\u{3}", "PK\u{3}....."), chunk_size).0 == :passing
}

test "a program that `zip -s` packed is found, in a download or in an entry" {
  file = zip_of([game()], front: split_marker)
  expect decide(strict(), "game.zip", file, each(1, 3, 1000)) == refused(has_game)
  expect decide(strict(), "a.zip", zip_of([item("in.zip", file)])) == refused(has_game)
  expect decide(asking(), "essay.docx", essay([item("word/in", file)]))
    == (
      :paused,
      "{document} It contains a ZIP archive. {has_game} Approval is needed for archives and programs.",
    )
}

test "what `zip -s` wrote in one piece passes, and the first of several parts is damaged" {
  file = zip_of([item("cat.jpg", jpeg(), each_form())], front: split_marker)
  expect decide(strict(), "photos.zip", file) == passed()
  expect decide(strict(), "photos.z01", file[..65_536]) == damaged()
  expect decide(strict(100_000), "photos.zip", file) == too_large()
}

test "a ZIP file with anything else in front isn't opened" {
  file = zip_of([game()], front: each("x", "PK00", "PK\u{7}"))
  expect decide(strict(), "a", file)
    == (:paused, "This file's type wasn't recognized. Approval is needed for unknown types.")
}

test "a sound ZIP file of any form passes, alone or as another's last stored entry" {
  file = zip_of([item("cat.jpg", jpeg(), each_form())], each("", "For Monday"))
  last = item("in.zip", file, Form { method: stored, is_zip64: each(false, true) })
  expect decide(strict(), "a.zip", file) == passed()
  expect decide(strict(), "a.zip", zip_of([item("notes.txt", "Hi"), last])) == passed()
}

test "an inner ZIP file is damaged if its stated size cuts it off at a directory that lists a program" {
  notes = stored_item("n.txt", concat([" ", zip_of([game()])]))
  (inner, short) = (zip_of([notes]), notes.written().size)
  entry = each(
    Item { ..stored_item("in.zip", inner), header_sizes: [short, short] },
    Item { ..item("in.zip", inner), unpacked_size: u32(short) },
  )

  expect decide(strict(), "a.zip", zip_of([entry])) == damaged()
}

test "a header that's a byte away from the directory's sizes is damage" {
  size = each(299_999, 300_001)
  photo = Item { ..stored_item("cat.jpg", jpeg()), header_sizes: [size, size] }
  expect decide(strict(), "a.zip", zip_of([photo])) == damaged()
}

test "the first entry that can't be checked gives the reason" {
  secret = Item { ..item("a.txt", "hi"), is_encrypted: true }
  other = item("b.txt", "BZh9", Form { method: bzip2 })
  expect decide(strict(), "a.zip", zip_of([secret, other])) == locked()
  expect decide(strict(), "a.zip", zip_of([other, secret])) == unfamiliar()
}

test "sizes that disagree are only called damage if the entry could be unpacked" {
  (form, expected) = each((Form { method: bzip2 }, unfamiliar()), (Form {}, damaged()))
  var entry = item("b.txt", "hi", form)
  entry.header_sizes = [entry.unpacked_size + 1, entry.packed_size + 1]
  expect decide(strict(), "a.zip", zip_of([entry])) == expected
}

test "of two entries that are named as programs, the first is explained" {
  (shell, batch) = (item("a.sh"), item("b.bat"))
  expect decide(strict(), "a.zip", zip_of([shell, batch])) == refused(has_name("sh", "a script"))
  expect decide(strict(), "a.zip", zip_of([batch, shell])) == has_script()
}

test "a name is converted just if DOS, OS/2 or Windows NT wrote it" {
  entry = item(concat(["a.ms", [213]]), "@echo off")
  expect decide(strict(), "a.zip", zip_of([Item { ..entry, system: each(u8(0), 6, 11) }]))
    == refused(has_name("msi", "a Windows installer or an old Office file"))
  expect decide(strict(), "a.zip", zip_of([Item { ..entry, system: 3 }])) == passed()
}

test "a ZIP file with no entries is of no known type, as a download or as an entry" {
  empty = zip_of([])
  expect empty.size == 22
  expect decide(strict(), "a.zip", empty)
    == (
      :paused,
      "This file's type wasn't recognized. Its name ends in .zip, as if it were a ZIP archive."
        + " Approval is needed for unknown types.",
    )
  expect decide(strict(), "a.zip", zip_of([item("in.zip", empty, each_form())])) == passed()
}

test "a stored inner ZIP file counts toward the limit once, and without its padding" {
  inner = zip_of([item("cat.jpg", jpeg())])
  entry = stored_item("in.zip", inner)
  file = zip_of([Item { ..entry, padding: List.filled(16, 0) }])
  expect decide(strict(u32(file.size + inner.size)), "a.zip", file) == passed()
  expect decide(strict(u32(file.size + inner.size - 1)), "a.zip", file) == too_large()
}

test "an e-book passes, unless a script is added to it" {
  parts: List<Item> = [stored_item("mimetype", "application/epub+zip"), item("page.xhtml", "<p/>")]

  e_book = "This file looks like an e-book."
  expect decide(strict(), "book.epub", zip_of(parts))
    == (:passing, "{e_book} The rules allow documents.")
  expect decide(strict(), "book.epub", zip_of(parts + [item("quiz.js")]))
    == (:refused, "{e_book} {has_name("js", "a Windows script")} The rules block programs.")
}

test "a document with a photo in it is refused if pictures are blocked" {
  policy = Policy.new(table_text, strict().rules + [rule("pictures", :block)], limit)
  expect decide(policy, "essay.docx", essay())
    == (:refused, "{document} It contains a JPEG picture. The rules block pictures.")
}
