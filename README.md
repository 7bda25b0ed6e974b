# Download Type Gate
This is a library for a download manager that's written in C. It lets a parent choose which kinds of file may be downloaded, such as allowing pictures, music and documents, and approving each program first.

A file's name can lie, so the gate holds back the start of each download until its bytes show its real type. It then passes the file unchanged, refuses it, or pauses it with an explanation for the parent. It also looks inside ZIP files. The manager still reads the network and writes to the disk.

## Putting a download through it
1. Make a *policy* from a table of file types, the parent's rules and a *look limit*, which is how much of a file the gate may look at. signatures.txt is a table to start from. It puts each type in a category, and a rule gives a category `allow`, `ask` or `block`.
2. Start a download with the name that it would be saved under. Push each chunk as it arrives, and call `finish` at the end. Write the bytes that the calls return, and nothing else.
3. Look at the status after each push and after finishing. If it's `paused`, stop reading the network, show the parent the explanation, and give the gate their answer.

This program, hosts/c/example.c, does all of that with a small table of its own.
```c
// Puts one download through the gate. It's a script that claims to be a picture.
#include "gate.h"

#include <stdio.h>
#include <stdlib.h>
#include <string.h>

static const char table[] =
    "type pictures \"a GIF picture\" .gif\n"
    "  signature 70 at 0 \"GIF89a\"\n"
    "type programs \"a script\" .sh\n"
    "  signature 30 at 0 \"#!\"\n";

static gate_Bytes bytes(const char *s) { return (gate_Bytes){(const uint8_t *)s, strlen(s)}; }

// Writes what a call released. Standard output stands in for the disk.
static void save(gate_U8ListOrRejection released) {
  if (released.kind != gate_U8ListOrRejection_ok) exit(1);
  if (released.ok.size > 0) fwrite(released.ok.data, 1, released.ok.size, stdout);
  gate_drop_U8List(&released.ok);
}

// This parent always says yes. To say no, call gate_Download_deny.
static void ask_if_paused(gate_Download *download) {
  if (gate_Download_status(download) != gate_Status_paused) return;
  gate_Str words = gate_Download_explanation(download);
  printf("%.*s\n", (int)words.size, words.data);
  save(gate_Download_approve(download));
}

int main(void) {
  gate_Rule rules[] = {
      {.category = {(uint8_t *)"pictures", 8, 0}, .action = gate_Action_allow},
      {.category = {(uint8_t *)"programs", 8, 0}, .action = gate_Action_ask},
  };
  gate_PolicyOrBadPolicy policy = gate_Policy_new(bytes(table), (gate_RuleSlice){rules, 2}, 64 << 20);
  if (policy.kind != gate_PolicyOrBadPolicy_ok) return 1;

  gate_Download download;
  gate_Download_new(&policy.ok, bytes("cat.gif"), &download);

  const char *chunks[] = {"#!/b", "in/sh\n", "echo meow\n"};
  for (int i = 0; i < 3 && gate_Download_status(&download) != gate_Status_refused; i++) {
    save(gate_Download_push(&download, bytes(chunks[i])));
    ask_if_paused(&download);
  }
  save(gate_Download_finish(&download));
  ask_if_paused(&download);

  gate_drop_Download(&download);
  gate_drop_Policy(&policy.ok);
}
```
Build and run it from this folder.
```sh
stet release gate.stet --lib c -o out
cc -O2 -iquote out hosts/c/example.c out/libgate.a -pthread -o out/example
out/example
```
It prints the question for the parent, and then the file that they approved.
```text
This file looks like a script. Its name ends in .gif, as if it were a GIF picture. Approval is needed for programs.
#!/bin/sh
echo meow
```
To try signatures.txt on real files, use hosts/c/fetch.c, which copies a file through the gate.
```sh
cc -O2 -iquote out hosts/c/fetch.c out/libgate.a -pthread -o out/fetch
out/fetch signatures.txt /bin/sh out/cat.jpg pictures=allow music=allow documents=allow programs=ask
```
It exits with 0 if it saved the file, 1 if the file was refused, and 2 on an error. It never overwrites a file, but if it's killed, it leaves what it had saved so far. The parent answers on standard input, so a download that comes from there too can't be approved.

## How it decides
A file's *types* are those whose signatures its bytes match, those that its name suggests when it's decided, and those that the gate finds inside it. A ZIP file counts as every type in the table if it's longer than the look limit, or if the gate finds another reason why it can't all be checked.

The strictest of those types' rules applies, so a name can only make a decision stricter. A picture named `cat.bat` gets the rule for programs, since the computer would run it as one. A file whose bytes match no type never passes without approval, and nor does a category with no rule. If a category has several rules, the strictest counts. The parent answers only for a paused download, and can't overrule a refusal except by changing the rules.

## What's proved
The library is written in Stet, whose compiler proves the following for any table, any rules, any names and renames, and any way of splitting a file into chunks. A signature is *answered* once enough of the file has arrived to tell whether it matches.

**The bytes**
- No byte is released unless the download is passing. A refusal is final, and a paused download stays paused until the parent answers.
- What a passing download has released is exactly what was pushed.

**The decision**
- If any of a file's types is blocked, no byte of it is released, whatever its other types, the look limit or the parent's answer.
- A file passes without the parent only if its own bytes match some type, and all of its types are allowed.
- A signature that can't be answered within the look limit counts against the file, and never for it. If all of them can be answered, the gate only refuses a file that has a blocked type, and never pauses one that matches some type and has only allowed ones.
- How a file is split never changes the decision, and the only name that counts is the one that it had when it was decided.
- A download is decided or paused as soon as every signature is answered, the look limit is passed or the file ends. A ZIP file or an `onward` search waits for the limit or the end. No file is decided before it's known whether it's a ZIP file.
- A decided or paused download has an explanation, which never changes. If the parent is asked, it names the category of each of the file's types that needs approval.

**Renaming**
- A rename is turned down in just the cases that "Renaming a download" lists, and has then changed nothing. One that's taken changes only the name.
- A paused or passing download never has a name with a blocked type's extension. If its extension needs approval, the explanation asked the parent about that category.

**The policy**
- A policy's types are just what its table's text says, with nothing lost, added or moved, whichever line ends it has. A table that can be read is only refused for a rule's unknown category, or for too small a look limit.
- A rule whose action is zero is a rule to ask, so its category is never allowed.

**Limits**
- A download holds no more of a file than the look limit while it's checking. While it's paused it holds at most one chunk more, and takes nothing further. A limit under 3 counts as 3 here.
- Of a name, it keeps no more than the table's longest extension and a dot.
- No call panics, and reading a table or looking inside a ZIP file always ends.

## What's only tested
- **It isn't proved that packing a file in a ZIP file never gets it past its rule.** The proofs show that what the gate finds inside is obeyed. Finding each entry, tidying its name, unpacking it, keeping to the limits and noticing damage are tested, against models and zlib.
- Tests check that no common tool unpacks a blocked type from a saved ZIP file, and that a sound one isn't called damaged. They use `unzip`, Python and `jar`, where those are installed. Another tool could read a crafted file in some other way.
- The types in signatures.txt are tested with a sample for each signature, and its ZIP types with padding on both sides of the limit. That catches a slip, but not a format that the table and the samples both have wrong. If the signatures miss a program, renaming it can get it through.
- An explanation's words are tested, including which type it names, and that chunk sizes and earlier names don't change them.
- Tests check which texts are refused as tables, and with what message and line number.
- Time and real memory are tested, on long files that come a byte at a time, on many renames, and on the worst ZIP files that we could make for a 64 MiB limit.
- The C side is tested, including the example above, fetch, a zeroed rule and use from several threads.

The tests also compare the whole gate with a plain model, on generated tables, files, chunk sizes and renames.

### What the proofs take as given
- They rest on definitions of what a table's text means (src/table_format.stet), when a signature matches or can be answered (src/signature.stet), and which extension a name is saved with (src/name.stet). Those are written apart from the code that they check, and tests try them on examples. A computer may treat a name differently.
- The limit on what's held counts only the file's bytes. Each download also has its own copy of the policy. The buffers grow by `realloc`, so an allocator that copies large blocks takes more memory and time.
- The proofs are about the Stet source, and not the compiler or the C side. What C passes in is checked at run time, and a bad value, such as an action that isn't one of the three, ends the process. So does a lack of memory. Nothing checks C's other duties in the header.

## What could surprise a parent
The gate only knows what its table says. These are the surprises with signatures.txt.

**These can pass.**
- A ZIP file with other bytes in front isn't opened, though `unzip` may open it. It's judged by what's in front, so a zipped program that's appended to a picture passes as a picture.
- A program in a gzip, 7z or tar file passes if archives are allowed, since only ZIP files are opened.
- An OpenDocument file with macros passes as a document. So does a workbook that keeps its Excel 4.0 macros anywhere but under `xl/macrosheets/`, spelled exactly so.
- Compiled Python passes inside a ZIP file, since the table doesn't know it.
- An entry whose extension the table lacks, such as `.url` or `.chm`, passes with no question. Such an extension has no effect on a download either, so a script that begins with `GIF89a` passes as `cat.tcl`.
- A zipped folder named `word` can be taken for a document, and so pass though archives are blocked.

**These can be stopped, though they're harmless.**
- A ZIP file that only mentions `AndroidManifest.xml`, in a stored text or a longer name, is taken for an Android app. It's the same for the names that mark other packaged programs.
- An old .doc or .xls file counts as a program, since it begins as a Windows installer does.
- A text can happen to meet a signature. A CSV file that begins with `MZ` is taken for a DOS program.
- An entry such as `__MACOSX/._example.com` is taken for a DOS program, because of its extension.
- A document's pictures, scripts and embedded objects get their own rules. If pictures are blocked, so is a Word document with a photo in it. An e-book with a `.js` file gets the rule for programs, and so does a document with an embedded object in the old Office format.

**These are misnamed, or unknown.**
- A presentation that holds a stored workbook is called a workbook, and a workbook that holds a stored Word document is called a Word document. Both still get the rule for documents.
- Plain text, HTML, SVG, MP4 video and empty files wait as unknown types.

## The calls
Include out/gate.h, which documents each call.

| Call | What it does |
|-|-|
| `gate_Policy_new(table, rules, look_limit)` | Reads the table's text. It fails if that has a bad line, if a rule's category isn't in it, or if the look limit is too small for its fixed offsets. signatures.txt needs at least 32,774 bytes. |
| `gate_Download_new(&policy, name, &download)` | Starts a file, with the name that it would be saved under. Decode and tidy the name first, since the gate doesn't resolve `%2E` or a path such as `a.bat\.`. |
| `gate_Download_push(&download, chunk)` | Takes the next bytes, and returns those that may be written now. |
| `gate_Download_finish(&download)` | Says that the file is complete, and returns any bytes that this releases. |
| `gate_Download_rename(&download, name)` | Gives the name that it will now be saved under, or is turned down with a reason. |
| `gate_Download_status(&download)` | Gives `checking`, `passing`, `paused` or `refused`. |
| `gate_Download_explanation(&download)` | Gives the words for the parent. They have no zero byte after them. |
| `gate_Download_approve(&download)`, `gate_Download_deny(&download)` | Answers for a paused download. Approving returns the bytes that were held. |

A push to a paused download is rejected, and takes none of its bytes. Free each list with `gate_drop_U8List`, and the handles with `gate_drop_Download` and `gate_drop_Policy`. Use and store actions by name, since their numbers can differ between versions. Threads may share a policy, but only one at a time may use a download.

### Renaming a download
Call `rename` at any point, even after finishing, with a name that you've decoded and tidied. It releases no bytes, and never changes a status or an explanation. If it's turned down, keep the name that you had and carry on.

| The download is | The rename |
|-|-|
| `checking` | Is always taken. The file is judged and explained as if it had always had the new name. |
| `paused` or `passing` | Is turned down as `name_is_blocked` if the name has a blocked type's extension. Otherwise it's turned down as `name_needs_approval` if the extension's category needs approval, and the explanation didn't ask the parent about that category. Any other name is taken. |
| `refused` | Is turned down as `is_refused`. |

So if programs need approval, an approved `setup.exe` can become `chess.exe`. But a photo that has passed can't become `cat.bat`, and nor can a file that was approved only as an unknown type. To have the parent asked about such a name, start a new download with it.

### Choosing a look limit
The limit matters most for ZIP files, which include Office documents and e-books. Their directory comes last, so each is held until it ends or passes the limit. One that's too long has the types that were found within the limit, and may hold any other. So it passes only if every category is allowed, and it still waits if it matches no type for sure. With 1 MiB and programs blocked, a 2 MiB workbook is refused. fetch uses 64 MiB, so that ordinary large documents pass.

A larger limit costs memory and delay. Each ZIP file that's downloading may take up to the limit plus one chunk, and 4 MiB more while it's looked inside. The call that decides it does all the searching and unpacking, which takes a few seconds for the worst 64 MiB file that we could make. A Windows program's header may be waited for as far as the limit too. With signatures.txt, other files are decided after about 32 KiB whatever the limit, and a small download takes no more memory unless there's a large ZIP file in it.

## The table
signatures.txt is a table of common types to start from.
```text
type programs "a Windows program" .exe .dll     # a category, words for the parent, and extensions
  signature 90 at 0 "MZ" and at le32(60) "PE" 0000
type archives "a ZIP archive" .zip
  signature 40 at 0 "PK" 0304
    and not at 30 onward "word/document.xml"
```
- A line ends at LF, CRLF or a lone CR, and a comment ends with it. One UTF-8 byte order mark at the very start is skipped.
- A file has a type if it meets every check of any one of that type's signatures.
- An extension has only ASCII letters, digits, `_-+~$!` and inner dots. Anything else, such as a comma, is refused.
- A signature begins with its weight. The explanation names the heaviest match, but the strictest rule applies whatever the weights are.
- A check is `at OFFSET BYTES`. The bytes are hex and quoted text, which has no escapes. With `within N`, they may begin up to N bytes later, and with `onward`, anywhere from there to the end of the file. Any check but the first may have `not`.
- An `onward` search is made only when the file ends or passes the look limit, so the file is held until then unless another of the signature's checks fails. If the file goes on and the bytes weren't found, the search can't be answered, and the signature's type counts against the file.
- An offset is a number, or is read from the file by `byte`, `le16`, `be16`, `le32` or `be32`, and may be added to and nested, as in `le16(le32(0x3c)+4)+2`.

tests/known_types.tests lists each type of signatures.txt again, so change the two together.

## Inside a ZIP file
With any table, the gate looks inside each download or entry that begins with `PK` 03 04, or with `PK` 07 08 as `zip -s` writes it.
- An entry gets its types as a download does, from its name and the bytes that really unpack. An entry of no known type has no effect.
- Its name also counts as unpacking may tidy it, so `run.bat;1` is a script.
- Its look limit is 65,536 bytes, or the policy's if that's smaller. But an entry that's a ZIP file is judged by all of it.
- The explanation has a sentence, such as "It contains a Windows program.", for each category that stops the file and that only entries bring in.

If a file is stopped because it can't all be checked, the explanation gives one of these reasons, which apply to inner ZIP files too.

| Reason | When |
|-|-|
| it's locked with a password | An entry is encrypted. |
| it's packed in an unfamiliar way | An entry is neither stored nor deflated. |
| it's damaged | The file is cut short, contradicts itself or won't unpack, or tools could find different entries in it. |
| it's too large | The download's length and the unpacked lengths of all its inner ZIP files total more than the look limit. Or there are over 20,000 entries in all, or ZIP files are nested over three deep, counting the download. |

NOTES.md gives the finer rules, such as how a name is tidied and just what counts as damage.

## Working on the library
`stet prove --thorough` runs the proofs, and `stet test --thorough --scripts` runs all the tests.

| Where | What's there |
|-|-|
| gate.stet | A download's calls, and the claims about them. |
| src/ | The table, the verdict, the explanation and the ZIP reader, each beside its own tests. |
| tests/ | Tests of the whole gate. Their shared helpers are in the files there that have no tests. |
| hosts/c/ | The C callers and their tests, which the scripts in test/ run. |

out/gate.h calls four claims about every method "not proved", since a function in gate.stet that isn't a method could go around them. They're proved for each call that they cover, and only methods change a download. A header from `stet build`, which runs no proofs, calls every claim "not proved".
