# Reviews
## 2027-01-07, at d0e32c5
I found four bugs, each a way to get a program past a block, and none in the rename call. Unless a case says otherwise, it ran through fetch with signatures.txt and `pictures=allow music=allow documents=allow archives=allow programs=block`.

### Bugs, worst first
**1. A program in the padding of a stored inner ZIP file is saved.**
- Input: 1.zip, from the script below. Its one entry, `in.zip`, is stored. The directory's size covers a harmless ZIP file, and the header's larger size also covers a second directory, which lists a Linux program.
- Right answer: refused, by rule 11 of NOTES.md ("whatever … the padding or the depth"). NOTES.md also says that padding after a stored entry is judged as part of it.
- It said "This file looks like a ZIP archive. The rules allow archives.", and saved it. `unzip` on that file, and then on `in.zip`, gives the program with no warning. The gate refuses that same `in.zip` as a download.

**2. A script is saved if its entry has a name that the unpacking tool tidies.**
- Input: a ZIP file whose one entry, `run.bat;1`, holds `@echo off`. It's the same for `run.b\x01at`, `run.bat\x7f` and `run.bat/.`.
- Right answer: refused, as it is for `run.bat`, by rule 11 ("whatever its name"). The manager can tidy a download's name, but not an entry's.
- It said "This file looks like a ZIP archive. The rules allow archives.", and saved it. `unzip` writes the first three as `run.bat` with no warning, and `python3 -m zipfile -e` does so for the last. A Word document with `run.bat;1` added is saved with no question when programs need approval and archives have no rule.

**3. Entries that overlap by a header's size aren't found damaged, and can hide a program.**
- Input: 3.zip, from the script below. The directory gives the stored `a.txt` 2 bytes, but its header's size runs on into the next entry's data, up to an unlisted entry that's a Linux program.
- Right answer: refused as damaged. README.md says so when entries overlap or the directory leaves one out, and rule 11 applies too.
- It said "This file looks like a ZIP archive. The rules allow archives.", and saved it. `jar x < 3.zip` writes the program, and `unzip -t` reports "overlapped components".

**4. Renaming gets a workbook with Excel 4.0 macros past the block.**
- Input: a ZIP file of `[Content_Types].xml`, which declares a macro-enabled workbook, `xl/workbook.xml` and `xl/macrosheets/sheet1.xml`. Such a workbook has no `vbaProject.bin`. Mine was built by hand, and there was no Excel here to open it.
- Right answer: refused under any name, by rule 9 ("No name … gets a workbook with macros … past a block on programs").
- It's refused as `a.xlsm`. As `a.xls` it said "This file looks like an Excel workbook. The rules allow documents.", and saved it.

This writes 1.zip and 3.zip, once fetch is built as README.md says.
```python
import struct, zlib
def fields(name, data): return struct.pack("<5H3I2H", 20, 0, 0, 0, 33, zlib.crc32(data), len(data), len(data), len(name), 0)
def header(name, data): return b"PK\3\4" + fields(name, data) + name
def listing(name, data, at): return b"PK\1\2\x14\0" + fields(name, data) + struct.pack("<10xI", at) + name
def ending(at, *lines): return b"".join(lines) + b"PK\5\6" + struct.pack("<4x2H2I2x", len(lines), len(lines), sum(map(len, lines)), at)

program = open("out/fetch", "rb").read()
notes = b"notes " + header(b"game", program) + program
entry = header(b"n.txt", notes) + notes

inner = entry + ending(len(entry), listing(b"n.txt", notes, 0))
padded = inner + ending(len(inner), listing(b"game", program, inner.index(b"PK\3\4", 1)))
body = header(b"in.zip", padded) + padded
open("1.zip", "wb").write(body + ending(len(body), listing(b"in.zip", inner, 0)))

first = header(b"a.txt", b"hi" + header(b"n.txt", notes) + b"notes ") + b"hi"
lines = listing(b"a.txt", b"hi", 0), listing(b"n.txt", notes, len(first))
open("3.zip", "wb").write(first + entry + ending(len(first + entry), *lines))
```

### Known gaps, for the owner to decide
README.md or NOTES.md names each of these. I tried them, and each could hurt a user.
- **A ZIP file with anything in front isn't opened, and an ordinary tool writes those.** `zip -s 10m game.zip game` makes one file that begins with `PK` 07 08, which `unzip` opens with no warning. As a download it asks only about "unknown types", so a parent can approve a blocked program unknowingly. Packed in another ZIP file, it's saved with no question. So is a Word document that holds a zipped program with one byte in front, even if archives have no rule. Rule 11 reads as if this couldn't happen.
- `GIF89a` followed by a ZIP file of a program passes as a picture, and `unzip` gets the program out.
- A gzipped program passes if archives are allowed.
- An OpenDocument file with Basic macros passes as a document.
- A script that begins with `GIF89a` passes as `cat.tcl`.
- With archives blocked, a ZIP file of a folder named `word` that holds a stored Word document is refused as `a.zip`, but passes as `a.docx`.
- Harmless files can be stopped. A file that begins as an old .doc does is refused as a program, and so is a ZIP file of a CSV that begins `MZ,Mozambique`. An RTF file with "custard" at offset 256 waits as a tar archive.

### What else I tried
- 30,000 random downloads through the C calls, with 89,000 renames at every stage, and varied rules, limits, chunk sizes and odd names. Each had the decision and words of a download that always had that name, turned down just the renames that README.md lists, and came out unchanged if it passed. A rename took as long with 60 MiB held as with 70 KiB.
- 111 real ZIP files, and a dozen ways of writing one with `zip` and `jar`. Three were called damaged. `unzip` rejects two, and the third has an entry that's left out of its directory.
- 54,000 real files, each deflated into a ZIP file. None was called damaged.
- 63 MiB ZIP files full of near matches, which took at most 0.2 s, and end records that lead nowhere.
- Slips in a table, null and empty names and chunks, and fetch with a link, its own source, a pipe, and closed input and output.

## 2027-01-07, second review, at 62554f1
The code is the same, so bugs 1 to 4 are still open. I found five more. Three get a program past a block, and two give an ordinary file the wrong type. The table and rules are as above, unless a case says otherwise.

### Bugs, worst first
**5. A ZIP64 file is saved though a tool finds another directory in it, which lists a program.**
- Input: 5a.zip and 5b.zip, from the script below. Each lists one stored text file, whose bytes hold a Linux program's entry. In 5a, the ZIP64 locator counts 0 disks, and the text file's comment is a second directory. In 5b, one byte follows the end record, and the text file holds an earlier end record.
- Right answer: refused, by rule 11 of NOTES.md, as damaged or as holding a program.
- For both it said "This file looks like a ZIP archive. The rules allow archives.", and saved the file. One `unzip 5a.zip` writes the program and nothing else, after a warning of "76 extra bytes". `jar xf 5b.zip` does so with no warning.
- Archives needn't be allowed. With a Word document's entry names, 5a is saved as a document with no question when programs need approval. A Java program with a lower-case `meta-inf/manifest.mf` is refused, but wrapped as in 5b under the name `word/document.xml`, it's saved as `a.docx`. `java -cp a.docx Main` then runs it, which rule 9 rules out too.

**6. A program is saved in an inner ZIP file whose size is understated.**
- Input: 6a.zip and 6b.zip. All of `in.zip` is a ZIP file of one text file, but its stated size cuts it off at an earlier directory, which lists a Linux program. In 6a it's stored, and its header's size is smaller than the directory's. In 6b it's deflated, and both give the smaller unpacked size. Neither has padding, as bug 1 does.
- Right answer: refused, by rule 11 ("whatever … the depth"). NOTES.md says that unpacked sizes aren't checked, but not that this can hide a program.
- For both it said "This file looks like a ZIP archive. The rules allow archives.", and saved the file. `unzip 6a.zip` and `python3 -m zipfile -e 6b.zip .` each write the shorter `in.zip` with no warning, and unpacking that gives the program. The gate refuses that same `in.zip` as a download.

**7. An unlisted entry is missed if the size of the one before it is overstated by 1 to 3 bytes.**
- Input: 7.zip. It lists only the deflated `a.txt`, whose sizes follow its data without the optional `PK` 07 08. Then comes an unlisted Linux program. The directory's size for `a.txt` takes in the first byte of the program's header. No listed entries overlap, as they do in bug 3.
- Right answer: refused as damaged. README.md says so when the directory leaves out an entry, and the gate does so if the size takes in 0, 4 or 5 of those bytes.
- With 1, 2 or 3, it said "This file looks like a ZIP archive. The rules allow archives.", and saved it. `jar x < 7.zip` writes the program with no warning.

**8. A harmless ZIP file is refused as an app if it only mentions an app's file.**
- Input: `echo 'Homework: edit AndroidManifest.xml' > todo.txt; zip a.zip todo.txt`, which stores the text. It's the same for a ZIP file of one screenshot named `AndroidManifest.xml.png`.
- Right answer: saved as a ZIP archive. README.md says that the table knows such a program "by an entry's usual name, spelled exactly", and no entry has that name. The screenshot passes by itself.
- It said "This file looks like an Android app. Its name ends in .zip, as if it were a ZIP archive. The rules block programs." The parent can't overrule that.

**9. A presentation with a chart's workbook in it is explained as a workbook in disguise.**
- Input: `talk.pptx`, a ZIP file of `[Content_Types].xml`, `ppt/presentation.xml` and a stored `ppt/embeddings/Microsoft_Excel_Worksheet.xlsx`, which is a ZIP file of `[Content_Types].xml` and `xl/workbook.xml`. Mine was built by hand, since there's no PowerPoint here.
- Right answer: "This file looks like a PowerPoint presentation. The rules allow documents.", as it says when the workbook is deflated.
- It said "This file looks like an Excel workbook. Its name ends in .pptx, as if it were a PowerPoint presentation. The rules allow documents." A workbook that holds a stored Word document is likewise called a Word document. The decision is right in both.

This writes the files for 5 to 7, once fetch is built as README.md says. I opened them with UnZip 6.00, Java 17 and Python 3.11.
```python
import struct, zlib
def fields(name, data, packed=None, flags=0): return struct.pack("<5H3I2H", 20, flags, 8 if packed else 0, 0, 33, zlib.crc32(data), len(packed or data), len(data), len(name), 0)
def header(name, *more): return b"PK\3\4" + fields(name, *more) + name
def listing(name, *more, comment=b""): return b"PK\1\2\x14\0" + fields(name, *more) + struct.pack("<H12x", len(comment)) + name + comment
def end(line, at): return b"PK\5\6" + struct.pack("<4x2H2I2x", 1, 1, len(line), at)
def end64(line, at, disks): return b"PK\6\6" + struct.pack("<Q2H8x4Q", 44, 45, 45, 1, 1, len(line), at) + b"PK\6\7" + struct.pack("<4xQI", at + len(line), disks)
def whole(body, line): return body + line + end(line, len(body))
def deflate(data): return zlib.compress(data, wbits=-15)
def write(name, data): open(name, "wb").write(data)

program = open("out/fetch", "rb").read()
game = b"game", program, deflate(program)
hidden = header(*game) + deflate(program)

notes = b" " * 41 + hidden
body = header(b"n.txt", notes) + notes
line = listing(b"n.txt", notes, comment=bytes(25) + listing(*game, comment=bytes(76))[:-76])
write("5a.zip", body + line + end64(line, len(body), 0) + end(line, len(body)))

notes = b" " + whole(hidden, listing(*game))
body, line = header(b"n.txt", notes) + notes, listing(b"n.txt", notes)
write("5b.zip", body + line + end64(line, len(body), 1) + end(line, 0xffffffff) + b"\0")

inner = whole(body, line)
short = b"in.zip", body, deflate(inner)
write("6a.zip", whole(header(b"in.zip", body) + inner, listing(b"in.zip", inner)))
write("6b.zip", whole(header(*short) + deflate(inner), listing(*short)))

data = deflate(b"hi") + struct.pack("<3I", zlib.crc32(b"hi"), len(deflate(b"hi")), 2)
first = b"a.txt", b"hi", data + b"P", 8
write("7.zip", whole(header(*first) + data + hidden, listing(*first)))
```

### Known gaps, for the owner to decide
README.md or NOTES.md gives the rule behind each of these, and the first review doesn't list them.
- **The table doesn't know compiled Python.** A ZIP file of `word/document.xml` and `__main__.pyc` is refused as `a.pyz`, but saved as `a.docx`, and `python3 a.docx` runs it.
- **Packing skips the question about an unknown type.** Entries named `.url`, `.chm`, `.wsh`, `.jnlp` or `.psm1` are saved with no question, since the table lists none of those, though each can start or hold code.
- **An entry named after a website is a DOS program.** A ZIP file of a folder of pictures named `example.com` is refused if it has `__MACOSX/._example.com`, the kind of entry that a Mac adds.

### What else I tried
None of these found a bug.
- 5,600 real files as downloads, mostly pictures, with some sounds, documents, archives and programs. None got a wrong type. Java's .jmod files and 11 of Go's test tar files waited as unknown.
- 12 ZIP files that Go, Perl and `git archive` wrote, among them stored, streamed and ZIP64 ones. None was called damaged.
- Both sides of each ZIP limit: 20,000 entries across two levels, three levels deep, and exactly 64 MiB.
- The largest look limit, with files of over 4 GiB: a Windows program whose header ends right at the limit, a ZIP file, and a picture in one chunk. Each had the right words and came out unchanged, and memory stayed near the limit.
- Four threads sharing a policy, on stacks as small as 16 KiB, and under Valgrind's checks for memory errors, leaks and races.
- 3,000 ZIP files with corrupted headers, through the C calls. None crashed, and each came out unchanged once it passed or was approved.
- 19,999 entries of near matches against a table with an `onward` search of every entry, and 64 MiB of entries made of short repeats. The slowest took 0.6 s.
