// Tries the table that comes with the library on the starts of common files, and on whole ZIP
// files.

import ../gate { Download, Status }
import ../src/helpers { hex }
import ../src/policy { Policy }
import ../src/signature { Sample }
import ../src/zip_writer { Item, split_marker, stored_item, zip_of }
import ./downloading { decide }
import ./known_types { known_types }
import ./sample_files { at, entry_showing, file_of, whole }
import ./supplied_table { allowing_all_but, categories, family }

const limit = 1 << 20

// Every type counts against a damaged ZIP file, which would hide a slip in the table.
fn decide_undamaged(policy: Policy, name: Str, file: [u8]) -> (Status, Text) {
  (status, words) = decide(policy, name, file)
  expect not words.contains("it's damaged")
  (status, words)
}

fn words_for(name: Str, file: [u8]) -> Text { decide_undamaged(family(limit), name, file).1 }

fn zeros(count: Size) -> List<u8> { List.filled(count, u8(0)) }

fn zip_named(names: [Str]) -> List<u8> { zip_of(names.map(name => stored_item(name, zeros(100)))) }

// A ZIP file of this size that begins as a document does, and whose last bytes are this comment.
fn zip_ending_in(comment: Str, size: Size) -> List<u8> {
  unpadded = zip_of([stored_item("_rels/.rels")], comment)
  zip_of([stored_item("_rels/.rels", zeros(size - unpadded.size))], comment)
}

fn is_allowed_as(file: [u8], description: Str, category: Str) -> Bool {
  words_for("a", file) == "This file looks like {description}. The rules allow {category}."
}

// What the family is told about a file of this type. A ZIP file that has a program's entry, and no
// document's, is an archive too.
fn usual_words(file: [u8], description: Str, category: Str) -> Text {
  rest: Text = match category {
    "pictures" | "music" | "documents" => "The rules allow {category}."
    "programs" if file.starts_with("PK") =>
      "It also looks like a ZIP archive. Approval is needed for programs and archives."
    else => "Approval is needed for {category}."
  }

  "This file looks like {description}. {rest}"
}

fn waits_as(file: [u8], description: Str, category: Str) -> Bool {
  words_for("a", file) == usual_words(file, description, category)
}

test "pictures, music and documents are allowed" {
  expect is_allowed_as(hex("ffd8ffe000104a464946"), "a JPEG picture", "pictures")
  expect is_allowed_as(hex("89504e470d0a1a0a"), "a PNG picture", "pictures")
  expect is_allowed_as("RIFF....WEBPVP8 ", "a WebP picture", "pictures")
  expect is_allowed_as("RIFF....WAVEfmt ", "a WAV recording", "music")
  expect is_allowed_as(hex("4944330400"), "MP3 music", "music")
  expect is_allowed_as("%PDF-1.7", "a PDF document", "documents")
}

test "an Ogg file is music only if its first packet is" {
  page = concat(["OggS", zeros(22), [2, 255, 30]])
  expect is_allowed_as(concat([page, "OpusHead"]), "Ogg music", "music")
  expect words_for("a", concat([page, [0x80], "theora"])).contains("wasn't recognized")
}

test "a Windows program is found through its header's offset, and outweighs its DOS stub" {
  stub = concat(["MZ", zeros(58), hex("00010000"), zeros(192)])
  expect waits_as(concat([stub, "PE", zeros(2)]), "a Windows program", "programs")
  expect waits_as(concat([stub, zeros(4)]), "a DOS program", "programs")
}

test "ZIP files are told apart by their entries" {
  word = "word/document.xml"
  expect is_allowed_as(zip_named(["[Content_Types].xml", word]), "a Word document", "documents")
  expect waits_as(zip_named(["notes.txt"]), "a ZIP archive", "archives")
  expect waits_as(zip_named(["META-INF/MANIFEST.MF"]), "a Java program", "programs")
  expect words_for("a", zip_named([word, "word/vbaProject.bin"]))
    == "This file looks like an Office file with macros. Approval is needed for programs."
}

test "a disc image can't hide behind a picture's header" {
  expect words_for("cat.gif", concat(["GIF89a", zeros(32762), [1], "CD001"]))
    == "This file looks like a GIF picture. It also looks like a disc image."
      + " Approval is needed for archives."
}

test "a batch file can't either" {
  expect words_for("cat.bat", "GIF89a\r\nformat c:").ends_with("Approval is needed for programs.")
}

test "a parent who's asked about an archive is told that it's a program too" {
  script = file_of([at(0, "#!/bin/sh"), at(257, "ustar")])
  expect words_for("photos", script)
    == "This file looks like a tar archive. It also looks like a script."
      + " Approval is needed for archives and programs."
}

test "the table has the known types, with their categories and extensions" {
  expect family(limit).types.map(listed => (listed.category, listed.description, listed.extensions))
    == known_types().map(known => (known.category, known.description, known.extensions))
}

test "each signature has a sample that no other signature of its type matches" {
  known = known_types()
  for index, file_type in family(limit).types {
    answers = known[index].samples.map(marks => {
      file = file_of(marks)
      file_type.signatures.map(signature => signature.test(Sample { bytes: file, is_whole: true }))
    })

    for position in 0..file_type.signatures.size {
      expect answers.any(row => row[position] is :yes and row.count(answer => answer is :yes) == 1)
    }
  }
}

test "each sample is recognized, and gets its category's rule" {
  policy = family(limit)
  for known in known_types() {
    is_allowed = known.category is "pictures" | "music" | "documents"
    for marks in known.samples {
      (status, words) = decide_undamaged(policy, "a", whole(file_of(marks)))
      expect words == usual_words(file_of(marks), known.description, known.category)
      expect status == if is_allowed { :passing } else { :paused }
    }
  }
}

test "a sample isn't recognized once any of its bytes is changed" {
  policy = family(limit)
  for known in known_types() {
    for marks in known.samples {
      for mark in marks.filter(mark => mark.is_needed) {
        for offset in mark.offset..mark.offset + mark.bytes.size {
          var file = file_of(marks)
          file[offset] ^= 0x80
          expect not decide_undamaged(policy, "a", whole(file)).1.contains(known.description)
        }
      }
    }
  }
}

test "a blocked category's samples are refused, whatever they're called" {
  category = categories[each(0..categories.size)]
  policy = allowing_all_but(category, :block, limit)
  for known in known_types().filter(known => known.category == category) {
    for marks in known.samples {
      for name in ["a", "a.jpg", "a.mp3", "a.pdf", "a.zip", "a.exe"] {
        expect decide_undamaged(policy, name, whole(file_of(marks))).0 == :refused
      }
    }
  }
}

test "each extension brings in its own category's rule, and no other" {
  category = categories[each(0..categories.size)]
  policy = allowing_all_but(category, :block, limit)
  harmless = if category == "pictures" { "%PDF-" } else { "GIF89a" }
  for known in known_types() {
    for extension in known.extensions {
      expect decide_undamaged(policy, "a.{extension}", harmless).0
        == if known.category == category { :refused } else { :passing }
    }
  }
}

test "a ZIP file's entry is found anywhere from its first name to the look limit" {
  (name, description, category) = each(
    ("word/document.xml", "a Word document", "documents"),
    ("xl/workbook.xml", "an Excel workbook", "documents"),
    ("ppt/presentation.xml", "a PowerPoint presentation", "documents"),
    ("META-INF/MANIFEST.MF", "a Java program", "programs"),
    ("AndroidManifest.xml", "an Android app", "programs"),
    ("AppxManifest.xml", "a Windows app package", "programs"),
    ("vbaProject.bin", "an Office file with macros", "programs"),
    ("xl/macrosheets/", "an Office file with macros", "programs"),
  )

  file = zip_ending_in(name, limit)
  expect words_for("a", file) == usual_words(file, description, category)
  expect words_for("a", concat([file, "."])).starts_with("This file looks like {description}.")

  // Offset 29 is the high byte of the extra field's length.
  early = zip_of([Item { ..stored_item(name[1..]), extra: zeros(256 * Int(name[0])) }])
  expect early[29..].starts_with(name) and waits_as(early, "a ZIP archive", "archives")

  expect words_for("a", zip_ending_in(name, limit + 1))
    == "This file's type wasn't recognized. What's in it couldn't all be checked, because it's too"
      + " large. Approval is needed for archives and programs."
}

test "an Office document may begin with any of its parts, but not with a name that's a byte away" {
  first = each("[Content_Types].xml", "_rels/", "docProps/", "customXml/", "word/", "xl/", "ppt/")
  expect is_allowed_as(zip_named([first, "word/document.xml"]), "a Word document", "documents")
  expect waits_as(
    zip_named([first[..first.size - 1], "word/document.xml"]),
    "a ZIP archive",
    "archives",
  )
}

test "a ZIP file that's a byte away from being a document is an archive" {
  for known in known_types().filter(known => known.category == "documents") {
    for file in known.samples.map(file_of).filter(file => file.starts_with("PK")) {
      expect waits_as(whole(file[..file.size - 1]), "a ZIP archive", "archives")
    }
  }
}

test "an ordinary ZIP archive gets the rule for archives, whichever type of file is packed in it" {
  policy = allowing_all_but("archives", :block, limit)
  earlier = ["notes.txt", "folder/"].first_items(each(0..=2)).map(name => stored_item(name))
  for known in known_types() {
    for marks in known.samples {
      name = "a.{known.extensions[0]}"
      archive = zip_of(earlier + [stored_item(name, whole(file_of(marks)))])
      (status, words) = decide_undamaged(policy, name, archive)
      expect status == :refused and words.contains("looks like a ZIP archive")
    }
  }
}

test "a workbook's macros are found after a large sheet" {
  file = zip_of([stored_item("xl/workbook.xml", zeros(100_000)), stored_item("xl/vbaProject.bin")])
  policy = allowing_all_but("programs", :block, limit)
  expect decide_undamaged(policy, each("a.xlsm", "a.xls"), file).0 == :refused
}

test "a Java class isn't taken for a Mac program, though they begin alike" {
  expect waits_as(hex("cafebabe00000041001d0a00"), "a Java program", "programs")
  expect waits_as(hex("cafebabe0000000201000007"), "a Mac program or installer", "programs")
}

test "a signed Android app isn't taken for a Java program" {
  file = zip_named(["META-INF/MANIFEST.MF", "AndroidManifest.xml"])
  expect waits_as(file, "an Android app", "programs")
}

test "a decision waits for about 32 KiB, or for a ZIP file to end or pass the look limit" {
  (start, needed) = each(("GIF89a", 32_774), ("PK\u{3}\u{4}", limit + 1))
  var download = Download.new(family(limit), "a")
  _ = download.push(file_of([at(0, start), at(needed - 1, "")]))
  expect download.status() == :checking
  _ = download.push(".")
  expect download.status() != :checking
}

// The entries come from the table, so this covers a ZIP type that's added later.
test "`zip -s` changes no decision or words, whichever two entries a ZIP file has" {
  policy = family(limit)
  var shown = Set.of([copy "notes.txt".bytes])
  for file_type in policy.types {
    for signature in file_type.signatures.filter(it => it.checks[0].pattern.starts_with("PK")) {
      shown.extend(signature.checks[1..].map(check => check.pattern))
    }
  }

  for first in shown {
    for second in shown {
      items = [entry_showing(first), entry_showing(second)]
      expect decide_undamaged(policy, "a", zip_of(items, front: split_marker))
        == decide_undamaged(policy, "a", zip_of(items))
    }
  }
}

test "a workbook with Excel 4.0 macros is refused, though it's renamed" {
  (sheet, status, words) = each(
    (
      "xl/macrosheets/sheet1.xml",
      Status.refused,
      "an Office file with macros. The rules block programs.",
    ),
    ("xl/worksheets/sheet1.xml", :passing, "an Excel workbook. The rules allow documents."),
  )

  file = zip_named(["[Content_Types].xml", "xl/workbook.xml", sheet])
  expect decide_undamaged(allowing_all_but("programs", :block, limit), "a.xls", file)
    == (status, "This file looks like {words}")
}
