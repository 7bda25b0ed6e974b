# Reviews
## 2027-01-07, at d0e32c5
I found four bugs, each a way to get a program past a block, and none in the rename call. Unless a case says otherwise, it ran through fetch with signatures.txt and `pictures=allow music=allow documents=allow archives=allow programs=block`.

### Bugs, worst first
**1. A program in the padding of a stored inner ZIP file is saved.**
- Input: 1.zip, from the script below. Its one entry, `in.zip`, is stored. The directory's size covers a harmless ZIP file, and the header's larger size also covers a second directory, which lists a Linux program.
- Right answer: refused, by rule 11 of NOTES.md ("whatever … the padding or the depth"). NOTES.md also says that padding after a stored entry is judged as part of it.
- It said "This file looks like a ZIP archive. The rules allow archives.", and saved it. `unzip` on that file, and then on `in.zip`, gives the program with no warning. The gate refuses that same `in.zip` as a download.

**2. A script is saved if its entry has a name that the unpacking tool tidies.**
- Input: a ZIP file whose one entry, `run.bat;1`, holds `@echo off`. It's the same for `run.b\x01at`, `run.bat\x7f` and `run.bat/.`.
- Right answer: refused, as it is for `run.bat`, by rule 11 ("whatever its name"). The manager can tidy a download's name, but not an entry's.
- It said "This file looks like a ZIP archive. The rules allow archives.", and saved it. `unzip` writes the first three as `run.bat` with no warning, and `python3 -m zipfile -e` does so for the last. A Word document with `run.bat;1` added is saved with no question when programs need approval and archives have no rule.

**3. Entries that overlap by a header's size aren't found damaged, and can hide a program.**
- Input: 3.zip, from the script below. The directory gives the stored `a.txt` 2 bytes, but its header's size runs on into the next entry's data, up to an unlisted entry that's a Linux program.
- Right answer: refused as damaged. README.md says so when entries overlap or the directory leaves one out, and rule 11 applies too.
- It said "This file looks like a ZIP archive. The rules allow archives.", and saved it. `jar x < 3.zip` writes the program, and `unzip -t` reports "overlapped components".

**4. Renaming gets a workbook with Excel 4.0 macros past the block.**
- Input: a ZIP file of `[Content_Types].xml`, which declares a macro-enabled workbook, `xl/workbook.xml` and `xl/macrosheets/sheet1.xml`. Such a workbook has no `vbaProject.bin`. Mine was built by hand, and there was no Excel here to open it.
- Right answer: refused under any name, by rule 9 ("No name … gets a workbook with macros … past a block on programs").
- It's refused as `a.xlsm`. As `a.xls` it said "This file looks like an Excel workbook. The rules allow documents.", and saved it.

This writes 1.zip and 3.zip, once fetch is built as README.md says.
```python
import struct, zlib
def fields(name, data): return struct.pack("<5H3I2H", 20, 0, 0, 0, 33, zlib.crc32(data), len(data), len(data), len(name), 0)
def header(name, data): return b"PK\3\4" + fields(name, data) + name
def listing(name, data, at): return b"PK\1\2\x14\0" + fields(name, data) + struct.pack("<10xI", at) + name
def ending(at, *lines): return b"".join(lines) + b"PK\5\6" + struct.pack("<4x2H2I2x", len(lines), len(lines), sum(map(len, lines)), at)

program = open("out/fetch", "rb").read()
notes = b"notes " + header(b"game", program) + program
entry = header(b"n.txt", notes) + notes

inner = entry + ending(len(entry), listing(b"n.txt", notes, 0))
padded = inner + ending(len(inner), listing(b"game", program, inner.index(b"PK\3\4", 1)))
body = header(b"in.zip", padded) + padded
open("1.zip", "wb").write(body + ending(len(body), listing(b"in.zip", inner, 0)))

first = header(b"a.txt", b"hi" + header(b"n.txt", notes) + b"notes ") + b"hi"
lines = listing(b"a.txt", b"hi", 0), listing(b"n.txt", notes, len(first))
open("3.zip", "wb").write(first + entry + ending(len(first + entry), *lines))
```

### Known gaps, for the owner to decide
README.md or NOTES.md names each of these. I tried them, and each could hurt a user.
- **A ZIP file with anything in front isn't opened, and an ordinary tool writes those.** `zip -s 10m game.zip game` makes one file that begins with `PK` 07 08, which `unzip` opens with no warning. As a download it asks only about "unknown types", so a parent can approve a blocked program unknowingly. Packed in another ZIP file, it's saved with no question. So is a Word document that holds a zipped program with one byte in front, even if archives have no rule. Rule 11 reads as if this couldn't happen.
- `GIF89a` followed by a ZIP file of a program passes as a picture, and `unzip` gets the program out.
- A gzipped program passes if archives are allowed.
- An OpenDocument file with Basic macros passes as a document.
- A script that begins with `GIF89a` passes as `cat.tcl`.
- With archives blocked, a ZIP file of a folder named `word` that holds a stored Word document is refused as `a.zip`, but passes as `a.docx`.
- Harmless files can be stopped. A file that begins as an old .doc does is refused as a program, and so is a ZIP file of a CSV that begins `MZ,Mozambique`. An RTF file with "custard" at offset 256 waits as a tar archive.

### What else I tried
- 30,000 random downloads through the C calls, with 89,000 renames at every stage, and varied rules, limits, chunk sizes and odd names. Each had the decision and words of a download that always had that name, turned down just the renames that README.md lists, and came out unchanged if it passed. A rename took as long with 60 MiB held as with 70 KiB.
- 111 real ZIP files, and a dozen ways of writing one with `zip` and `jar`. Three were called damaged. `unzip` rejects two, and the third has an entry that's left out of its directory.
- 54,000 real files, each deflated into a ZIP file. None was called damaged.
- 63 MiB ZIP files full of near matches, which took at most 0.2 s, and end records that lead nowhere.
- Slips in a table, null and empty names and chunks, and fetch with a link, its own source, a pipe, and closed input and output.
