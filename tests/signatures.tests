// Tries the table that comes with the library on the starts of common files.

import codec
import ../gate { Download }
import ../src/helpers { rule }
import ../src/policy { Policy }

const table_text: [u8] = embed "../signatures.txt"

// Returns the explanation under the rules of the family in SPEC.md.
fn words_for(name: Str, file: [u8]) -> Text {
  rules = ["pictures", "music", "documents"].map(category => rule(category, :allow))
  var download = Download.new(Policy.new(table_text, rules, 1 << 20), name)
  _ = download.push(file)
  _ = download.finish()
  download.explanation()
}

fn hex(digits: Str) -> List<u8> { codec.from_hex(digits) else panic("the test has bad hex") }
fn zeros(count: Size) -> List<u8> { List.filled(count, u8(0)) }

fn zip_of(names: [Str]) -> List<u8> {
  names.flat_map(name => concat(["PK", hex("0304"), zeros(26), name, zeros(100)]))
}

fn is_allowed_as(file: [u8], description: Str, category: Str) -> Bool {
  words_for("a", file) == "This file looks like {description}. The rules allow {category}."
}

fn waits_as(file: [u8], description: Str, category: Str) -> Bool {
  words_for("a", file) == "This file looks like {description}. Approval is needed for {category}."
}

test "pictures, music and documents are allowed" {
  expect is_allowed_as(hex("ffd8ffe000104a464946"), "a JPEG picture", "pictures")
  expect is_allowed_as(hex("89504e470d0a1a0a"), "a PNG picture", "pictures")
  expect is_allowed_as("RIFF....WEBPVP8 ", "a WebP picture", "pictures")
  expect is_allowed_as("RIFF....WAVEfmt ", "a WAV recording", "music")
  expect is_allowed_as(hex("4944330400"), "MP3 music", "music")
  expect is_allowed_as("%PDF-1.7", "a PDF document", "documents")
}

test "an Ogg file is music only if its first packet is" {
  page = concat(["OggS", zeros(22), [2, 255, 30]])
  expect is_allowed_as(concat([page, "OpusHead"]), "Ogg music", "music")
  expect words_for("a", concat([page, [0x80], "theora"])).contains("wasn't recognized")
}

test "a Windows program is found through its header's offset, and outweighs its DOS stub" {
  stub = concat(["MZ", zeros(58), hex("00010000"), zeros(192)])
  expect waits_as(concat([stub, "PE", zeros(2)]), "a Windows program", "programs")
  expect waits_as(concat([stub, zeros(4)]), "a DOS program", "programs")
}

test "ZIP files are told apart by their entries" {
  word = "word/document.xml"
  expect is_allowed_as(zip_of(["[Content_Types].xml", word]), "a Word document", "documents")
  expect waits_as(zip_of(["notes.txt"]), "a ZIP archive", "archives")
  expect waits_as(zip_of(["META-INF/MANIFEST.MF"]), "a Java program", "programs")
  expect waits_as(zip_of([word, "word/vbaProject.bin"]), "an Office file with macros", "programs")
}

test "a disc image can't hide behind a picture's header" {
  expect words_for("cat.gif", concat(["GIF89a", zeros(32762), [1], "CD001"]))
    == "This file looks like a GIF picture. It also looks like a disc image."
      + " Approval is needed for archives."
}

test "a batch file can't either" {
  expect words_for("cat.bat", "GIF89a\r\nformat c:").ends_with("Approval is needed for programs.")
}
