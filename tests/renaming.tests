// Renames downloads at each stage, with signatures.txt.

import ../gate { Download }
import ../src/helpers { rule }
import ../src/policy { Action, Policy }
import ../src/zip_writer { Item, item, zip_of }
import ./sample_files { jpeg, program }
import ./supplied_table { family }

const chunk = 65_536
const photo_words = "This file looks like a JPEG picture. The rules allow pictures."
const program_words = "This file looks like a Windows program. Approval is needed for programs."

fn start(name: Str, programs: Action = :ask) -> Download {
  Download.new(family(64 << 20, programs), name)
}

fn paused(name: Str, file: [u8], programs: Action = :ask) -> Download {
  var download = start(name, programs)
  expect download.push(file) == "" and download.finish() == "" and download.status() == :paused
  download
}

test "a photo that's renamed while checking is judged by its new name" {
  (photo, early) = (jpeg(), each(1000, 0))
  var download = start(each("photo.png", "get.pl"))
  if early > 0 { expect download.push(photo[..early]) == "" }
  download.rename(each("cat.jpg", ""))
  expect download.status() == :checking and download.explanation() == ""
  expect download.push(photo[early..]) == photo
  expect download.status() == :passing and download.explanation() == photo_words
}

test "only the last name is explained, and it's read as a starting name is" {
  var download = start("download")
  expect download.push(program()[..1000]) == ""
  download.rename("song.mp3")
  download.rename("CAT.JPG. ")
  expect download.push(program()[1000..]) == "" and download.status() == :paused
  expect download.explanation()
    == "This file looks like a Windows program. Its name ends in .jpg, as if it were a JPEG picture."
      + " Approval is needed for programs."
}

test "a passing photo takes harmless names, before and after finishing" {
  photo = jpeg()
  var download = start("cat.jpg")
  expect download.push(photo[..chunk]) == photo[..chunk]
  download.rename("cat (1).jpg")
  expect download.status() == :passing
  expect download.push(photo[chunk..]) == photo[chunk..] and download.finish() == ""
  for name in ["Tom", "Tom.png"] {
    download.rename(name)
    expect download.status() == :passing and download.explanation() == photo_words
  }
}

test "a program takes a program's names, before and after it's approved" {
  file = program()
  var download = start("setup.exe")
  expect download.push(file[..chunk]) == ""
  download.rename("setup (1).exe")
  expect download.status() == :paused and download.explanation() == program_words
  expect download.approve() == file[..chunk]
  download.rename("chess.exe")
  expect download.status() == :passing and download.push(file[chunk..]) == file[chunk..]
}

test "a ZIP file can be renamed as a document until it's finished" {
  file = zip_of([item("[Content_Types].xml", "<Types/>"), item("word/document.xml", "<w/>")])
  var download = start("export.zip")
  expect download.push(file) == ""
  download.rename("essay.docx")
  expect download.finish() == file
  expect download.explanation()
    == "This file looks like a Word document. The rules allow documents."
}

test "a refused download turns a rename down as refused" {
  var download = start("setup.exe")
  expect download.push(program()) == ""
  download.deny()
  expect download.rename("setup (1).exe") fails :is_refused
  expect download.finish() == ""
  expect download.rename("setup (1).exe") fails :is_refused
  expect download.status() == :refused and download.explanation() == program_words
}

test "a download that's checking takes a blocked name, and is then refused for it" {
  var download = start("cat.jpg", :block)
  download.rename("cat.bat")
  expect download.status() == :checking
  expect download.push(jpeg()) == "" and download.status() == :refused
  expect download.rename("cat.jpg") fails :is_refused
}

test "a passing photo can't be renamed as a script, and carries on" {
  photo = jpeg()
  name = each("cat.bat", "CAT.BAT. ", "cat.bat::$DATA", "cat.bat\0.jpg")
  var asking = start("cat.jpg"), blocking = start("cat.jpg", :block)
  expect asking.push(photo[..chunk]) == photo[..chunk]
  expect asking.rename(name) fails :name_needs_approval
  expect asking.push(photo[chunk..]) == photo[chunk..] and asking.explanation() == photo_words

  expect blocking.push(photo) == photo and blocking.finish() == ""
  expect blocking.rename(name) fails :name_is_blocked
  expect blocking.status() == :passing
}

test "a question covers all of its category, and no other" {
  var download = paused("download", program())
  if each(false, true) { _ = download.approve() }
  download.rename("run.bat")
  expect download.rename("setup.zip") fails :name_needs_approval
}

test "a question about an unknown type covers no category" {
  var download = paused("notes.txt", "format c:"), strict = paused("notes.txt", "format c:", :block)
  if each(false, true) { expect download.approve() == strict.approve() }
  expect download.rename("notes.bat") fails :name_needs_approval
  expect strict.rename("notes.bat") fails :name_is_blocked
  download.rename(each("notes.md", "notes.pdf"))
}

test "a download that's paused for its name stays paused, and can have that name back" {
  var download = paused("cat.bat", jpeg())
  words = copy download.explanation()
  for name in ["cat.jpg", "cat.bat", "cat.exe"] {
    download.rename(name)
    expect download.status() == :paused and download.explanation() == words
  }
}

test "a name that was dropped while checking was never asked about" {
  var download = start("get.pl")
  download.rename("notes")
  expect download.push("print 1") == "" and download.finish() == ""
  expect download.rename("get.pl") fails :name_needs_approval
}

test "a question about a ZIP file covers what's in it, or may be" {
  entry = each(item("a", program()), Item { ..item("a"), is_encrypted: true })
  var game = paused("a.zip", zip_of([entry])), notes = paused("a.zip", zip_of([item("a")]))
  game.rename("a.jar")
  expect notes.rename("a.jar") fails :name_needs_approval
}

test "a category isn't approved because its name is among the explanation's words" {
  table_text = """
    type subscripts "a file" .sub
      signature 1 at 0 "S"
    type scripts "a script" .script .both
    type file "a file" .file
    type programs "a program" .both
    """

  var download = Download.new(Policy.new(table_text, [rule("programs", :block)], 16), "a")
  expect download.push("S") == "" and download.approve() == "S"
  expect download.rename(each("a.script", "a.file")) fails :name_needs_approval
  expect download.rename("a.both") fails :name_is_blocked
}
