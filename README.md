# Download Type Gate
A library for a download manager in C. It holds back the start of each download until its real file type is known, and then passes it, refuses it, or pauses it with an explanation for a parent. The manager keeps the network and the disk.

## Try it
hosts/c/fetch.c is a small manager, which copies a file through the gate.
```sh
stet release gate.stet --lib c -o out
cc -O2 -iquote out hosts/c/fetch.c out/libgate.a -pthread -o out/fetch
out/fetch signatures.txt /bin/sh out/cat.jpg pictures=allow music=allow documents=allow programs=ask
```
```text
This file looks like a Linux program. Its name ends in .jpg, as if it were a JPEG picture. Approval is needed for programs.
Allow it? [y/N]
```
It exits with 0 if it saved the file, 1 if the file was refused, and 2 on an error. It never overwrites a file, but if it's killed, it leaves what it had saved so far. The parent answers on standard input, so if the download comes from there too, one that needs approval is denied.

## Calling it
Include out/gate.h, which documents each call.

| Call | What it does |
|-|-|
| `gate_Policy_new(table, rules, look_limit)` | Reads the table's text. A rule gives one of its categories `allow`, `ask` or `block`, and an action that's left as zero is `ask`. The gate looks at no more than a file's first `look_limit` bytes, and signatures.txt needs at least 32,774. |
| `gate_Download_new(&policy, name, &download)` | Starts a file, with the name that it would be saved under. Decode and tidy the name first, since the gate doesn't resolve `%2E` or a path such as `a.bat\.`. |
| `gate_Download_push(&download, chunk)` | Takes the next bytes, and returns those that may be written now. |
| `gate_Download_finish(&download)` | Says that the file is complete, and returns any bytes that this releases. |
| `gate_Download_rename(&download, name)` | Gives the name that it will now be saved under, or is turned down with a reason. |
| `gate_Download_status(&download)` | Gives `checking`, `passing`, `paused` or `refused`. |
| `gate_Download_explanation(&download)` | Gives the words for the parent. They have no zero byte after them. |
| `gate_Download_approve(&download)`, `gate_Download_deny(&download)` | Answers for a paused download. Approving returns the bytes that were held. |

Write what the calls return and nothing else, and free each list with `gate_drop_U8List`. Look at the status after each push and after finishing. While it's `paused`, stop reading the network, since a push is rejected and takes none of its bytes. Free the handles with `gate_drop_Download` and `gate_drop_Policy`. Use and store actions by name, since their numbers can differ between versions. Threads may share a policy, but only one at a time may use a download.

### Renaming a download
Call `rename` at any point, even after finishing, and as often as you like. The name is read as a starting name is, so decode and tidy it first. The call releases no bytes, needs none pushed again, and never changes a status or an explanation. Only use the new name once the call has succeeded. If it's turned down, nothing has changed, so keep the name that you had and carry on.

| The download is | The rename |
|-|-|
| `checking` | Is always taken. The file is judged and explained as if it had always had the new name. |
| `paused` or `passing` | Is turned down as `name_is_blocked` if the name has a blocked type's extension. Otherwise it's turned down as `name_needs_approval` if the extension's category needs approval, and the explanation didn't ask the parent about that category. Any other name is taken. |
| `refused` | Is turned down as `is_refused`. |

So if programs need approval, an approved `setup.exe` can become `chess.exe`. But a photo that has passed can't become `cat.bat`, and nor can a file that was approved only as an unknown type. To have the parent asked about such a name, start a new download with it.

### Choosing a look limit
The limit matters most for ZIP files, which include Office documents and e-books. Their directory comes last, so each is held until it ends or passes the limit.
- **A ZIP file that fits,** together with the ZIP files in it, is judged by all of it and by its entries.
- **A longer one** has the types that were found within the limit, and may hold any other. It passes only if every category is allowed, and it still waits if it matches no type for sure.
- **A larger limit gains** fewer honest files that are stopped for their length. With 1 MiB and programs blocked, a 2 MiB workbook is refused. fetch uses 64 MiB, so that ordinary large documents pass.
- **It costs** memory and delay. Each ZIP file that's downloading may take up to the limit plus one chunk, and 4 MiB more while it's looked inside. None of it is written until it's decided, and the call that decides it does all the searching and unpacking. With 64 MiB, that took under 3 seconds for the worst file that we could make. A Windows program's header may be waited for as far as the limit too. Other files are decided after about 32 KiB whatever the limit, and a small download takes no more memory unless there's a large ZIP file in it.

## Inside a ZIP file
With any table, the gate looks inside each download that begins with `PK` 03 04, or with `PK` 07 08 as `zip -s` writes it. **A ZIP file with anything else in front stays unopened,** as a download or as an entry, though `unzip` may open it. It's judged by what's in front.
- An entry gets its types as a download does, from its name and the bytes that really unpack. Its look limit is 65,536, or the policy's if that's smaller. A signature that can't be answered within that counts against the file.
- An entry's name also counts as unpacking may tidy it: without the bytes 1 to 31, 127 and 255, a final `;` and any digits after it, or final `/.` and `/..` parts, with either kind of slash. So `run.bat;1` is a script. A folder such as `node.js/` has no effect.
- Those types' rules join the download's own, and the strictest applies. An entry of no known type has no effect.
- An entry that's a ZIP file is judged by all of it, and opened too. Other archives, such as 7z, aren't opened.
- The explanation has a sentence, such as "It contains a Windows program.", for each category that stops the file and that only entries bring in. It quotes no more of an entry's name than an extension that's in the table.

**A document's pictures, scripts and embedded objects get their own rules.** If pictures are blocked, so is a Word document with a photo in it. With signatures.txt, an e-book with a `.js` file gets the rule for programs, and so does a document with an embedded object in the old Office format.

A ZIP file that can't all be checked may hold any type in the table, and all of them count against it. If that stops it, the explanation gives one of these reasons, which apply to inner ZIP files too.

| Reason | When |
|-|-|
| it's locked with a password | An entry is encrypted. |
| it's packed in an unfamiliar way | An entry is neither stored nor deflated. |
| it's damaged | The directory is missing, as in the first part of a split archive, leaves out an entry, or disagrees with an entry's header about its name or method. Or tools may disagree about which directory is the file's, entries overlap, or the bytes that are needed won't unpack. Or an entry's stated sizes disagree with each other, or with its data as far as the gate unpacks it. A header may leave its sizes until after the data, and checksums aren't checked. |
| it's too large | The download's length and the unpacked lengths of all its inner ZIP files total more than the look limit. Or there are over 20,000 entries in all, or ZIP files are nested over three deep, counting the download. |

## The table
signatures.txt is a table of common types to start from.
```text
type programs "a Windows program" .exe .dll     # a category, words for the parent, and extensions
  signature 90 at 0 "MZ" and at le32(60) "PE" 0000
type archives "a ZIP archive" .zip
  signature 40 at 0 "PK" 0304
    and not at 30 onward "word/document.xml"
```
- A line ends at LF, CRLF or a lone CR, and a comment ends with it. One UTF-8 byte order mark at the very start is skipped.
- A file has a type if it meets every check of any one of that type's signatures.
- An extension has only ASCII letters, digits, `_-+~$!` and inner dots. Anything else, such as a comma, is refused.
- A signature begins with its weight. The explanation names the heaviest match, but the strictest rule applies whatever the weights are.
- A check is `at OFFSET BYTES`. The bytes are hex and quoted text, which has no escapes. With `within N`, they may begin up to N bytes later, and with `onward`, anywhere from there to the end of the file. Any check but the first may have `not`.
- An `onward` search is made only when the file ends or passes the look limit, so the file is held until then unless another of the signature's checks fails. If the file goes on and the bytes weren't found, the search can't be answered, and the signature's type counts against the file.
- An offset is a number, or is read from the file by `byte`, `le16`, `be16`, `le32` or `be32`, and may be added to and nested, as in `le16(le32(0x3c)+4)+2`.

The gate is only as good as its table, and it sees no further than the look limit. It only unpacks ZIP files, so it won't find a program that's in a 7z file, or appended to a picture. signatures.txt knows a ZIP file by its first bytes, and a program in that form by an entry's usual name, spelled exactly. So it knows Excel 4.0 macros only by `xl/macrosheets/`, and misses a workbook that keeps its macro sheets under any other name or spelling. Such a name counts wherever the file's bytes show it, even in a stored text. NOTES.md lists the other limits.

## What's proved
These hold for any table, any rules, any names and renames, and any way of splitting a file into chunks. Here a file's *types* are those that its bytes match, those that its name suggests when it's decided, and those that the gate finds inside it. A ZIP file counts as every type in the table if it's longer than the look limit, or if the gate finds another reason why it can't all be checked.

**The bytes**
- No byte is released unless the download is passing. A refusal is final, and a paused download stays paused until the parent answers.
- What a passing download has released is exactly what was pushed.

**The decision**
- If any of a file's types is blocked, no byte of it is released, whatever its other types, the look limit or the parent's answer.
- A file passes without the parent only if its own bytes match some type, and all of its types are allowed.
- A signature that can't be answered within the look limit counts against the file, and never for it. If all of them can be answered, the gate only refuses a file that has a blocked type, and never pauses one that matches some type and has only allowed ones.
- How a file is split never changes the decision, and the only name that counts is the one that it had when it was decided.
- A download is decided or paused as soon as every signature is answered, the look limit is passed or the file ends. A ZIP file or an `onward` search waits for the limit or the end. No file is decided before it's known whether it's a ZIP file.
- A decided or paused download has an explanation, which never changes. If the parent is asked, it names the category of each of the file's types that needs approval.

**Renaming**
- A rename is turned down in just the cases that "Renaming a download" lists, and has then changed nothing. One that's taken changes only the name.
- A paused or passing download never has a name with a blocked type's extension. If its extension needs approval, the explanation asked the parent about that category.

**The policy**
- A policy's types are just what its table's text says, with nothing lost, added or moved, whichever line ends it has. A table that can be read is only refused for a rule's unknown category, or for too small a look limit.
- A rule whose action is zero is a rule to ask, so its category is never allowed.

**Limits**
- A download holds no more of a file than the look limit while it's checking. While it's paused it holds at most one chunk more, and takes nothing further. A limit under 3 counts as 3 here.
- Of a name, it keeps no more than the table's longest extension and a dot.
- No call panics, and reading a table or looking inside a ZIP file always ends.

### Where the proofs stop
- **It isn't proved that packing a file in a ZIP file never gets it past its rule.** The proofs show that what the gate finds inside is obeyed. That it finds every entry, notices damage and accepts a sound ZIP file is only tested. The tools that it's compared with are `unzip`, Python and `jar`, and another could read a crafted ZIP file in some other way.
- The gate only knows the signatures and extensions in the table. If the signatures miss a program, renaming it can get it through.
- The proofs take some definitions as given: what a table's text means (src/table_format.stet), when a signature matches or can be answered (src/signature.stet), and which extension a name is saved with (src/name.stet). Those are written apart from the code that they check, and tests try them on examples. A computer may treat a name differently, and how an entry's name is tidied (src/entry_name.stet) is only tested.
- The limit on what's held counts the file's bytes. That the memory which holds them keeps to it too is only tested, and so is the memory for unpacking. The buffers grow by `realloc`, so an allocator that copies large blocks takes more memory and time. Each download also has its own copy of the policy.
- The proofs are about the Stet source, and not the compiler or the C side. What C passes in is checked at run time, and a bad value, such as an action that isn't one of the three, ends the process. So does a lack of memory. Nothing checks C's other duties in the header.

out/gate.h lists the claims too, and calls four that begin with `every method` or `every pub method` "not proved". Stet says that of any such claim, since a function in gate.stet that isn't a method could go around it. These four are proved for `push`, `finish`, `approve`, `deny` and `rename`, apart from any that a claim lists after `except`. Those are the only calls that change a download. That a refusal is final also follows from those calls' own claims, which the header lists as proved. A header from `stet build`, which runs no proofs, calls every claim "not proved".

## What's only tested
- Which texts are refused as tables, and with what message and line number. Generated tables are written out and read back, to show that a good one is accepted.
- The choice of the likeliest type, and the rest of an explanation's words, including that chunk sizes and earlier names don't change them.
- signatures.txt. tests/known_types.tests lists each type again, with its category, its extensions and a sample for each signature, so change the two together. Each sample goes through a real download, a ZIP type's as a whole ZIP file. That catches a slip in either, but not a format that both have wrong. That no padding gets a packaged program past a block rests on this table, so it's tested too, on generated ZIP files on both sides of the limit.
- What's found in a ZIP file: reading its directory, tidying names, checking sizes, unpacking, the limits and the four reasons. That packing a file never gets it past its rule rests on those. It's tested on generated ZIP files, against a model that knows what went into them. hosts/c/zip_test.py adds files that Python wrote, and compares which streams are damaged with zlib.
- That no common tool unpacks a blocked type from a saved ZIP file, and that a sound one isn't called damaged. hosts/c/tools_test.py has real tools unpack files with odd names, endings and sizes, and tries the gate on what they write. It leaves out any tool that isn't installed. Entries' names are also compared with a model.
- That the time stays in proportion to the bytes pushed, or for a ZIP file to the limits. Tests push long files a byte at a time, and hosts/c/zip_test.py tries the worst ZIP files for a 64 MiB limit.
- That a rename takes no longer for a large file, and that renames leave no memory behind. The C tests rename a long file after every byte, and count the memory after each of many renames.
- The C caller, a zeroed rule as C passes it, use from several threads, and the memory that a download really takes. test/hosts.sh runs those from C, partly on files that other programs wrote.

The tests also compare the whole gate with a plain model, on generated tables, files, chunk sizes and renames.
