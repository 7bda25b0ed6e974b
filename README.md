# Download Type Gate
A library for a download manager in C. It holds back the start of each download until its real file type is known, and then passes it, refuses it, or pauses it with an explanation for a parent. The manager keeps the network and the disk.

## Try it
hosts/c/fetch.c is a small manager, which copies a file through the gate.
```sh
stet release gate.stet --lib c -o out
cc -O2 -iquote out hosts/c/fetch.c out/libgate.a -pthread -o out/fetch
out/fetch signatures.txt /bin/sh out/cat.jpg pictures=allow music=allow documents=allow programs=ask
```
```text
This file looks like a Linux program. Its name ends in .jpg, as if it were a JPEG picture. Approval is needed for programs.
Allow it? [y/N]
```
It exits with 0 if it saved the file, 1 if the file was refused, and 2 on an error. It never overwrites a file.

## Calling it
Include out/gate.h, which documents each call.

| Call | What it does |
|-|-|
| `gate_Policy_new(table, rules, look_limit)` | Reads the table's text. A rule gives one of its categories `allow`, `ask` or `block`. The gate looks at no more than a file's first `look_limit` bytes, and 1 MiB suits signatures.txt. |
| `gate_Download_new(&policy, name, &download)` | Starts a file, with the name that it would be saved under. |
| `gate_Download_push(&download, chunk)` | Takes the next bytes, and returns those that may be written now. |
| `gate_Download_finish(&download)` | Says that the file is complete, and returns any bytes that this releases. |
| `gate_Download_status(&download)` | Gives `checking`, `passing`, `paused` or `refused`. |
| `gate_Download_explanation(&download)` | Gives the words for the parent. They have no zero byte after them. |
| `gate_Download_approve(&download)`, `gate_Download_deny(&download)` | Answers for a paused download. Approving returns the bytes that were held. |

Write what the calls return and nothing else, and free each list with `gate_drop_U8List`. Look at the status after each push and after finishing. While it's `paused`, stop reading the network, since a push is rejected and takes none of its bytes. Free the handles with `gate_drop_Download` and `gate_drop_Policy`. Threads may share a policy, but only one at a time may use a download.

## The table
signatures.txt is a table of common types to start from.
```text
type programs "a Windows program" .exe .dll     # a category, words for the parent, and extensions
  signature 90 at 0 "MZ" and at le32(60) "PE" 0000
type archives "a ZIP archive" .zip
  signature 40 at 0 "PK" 0304
    and not at 30 within 65536 "word/document.xml"
```
- A file has a type if it meets every check of any one of that type's signatures.
- A signature begins with its weight. The explanation names the heaviest match, but the strictest rule applies whatever the weights are.
- A check is `at OFFSET BYTES`. The bytes are hex and quoted text, which has no escapes. With `within N`, they may begin up to N bytes later. Any check but the first may have `not`.
- An offset is a number, or is read from the file by `byte`, `le16`, `be16`, `le32` or `be32`, and may be added to and nested, as in `le16(le32(0x3c)+4)+2`.

The gate is only as good as its table, and it sees only the start of a file. It doesn't unpack anything, so it won't find a program that's appended to a picture, or packed in a ZIP file that has a Word document's entries.

## What's proved
For any table once it's been read, any rules, any name, and any way of splitting a file into chunks:
- No byte is released unless the download is passing, and a refusal is final.
- What a passing download has released is exactly what was pushed.
- No byte of a file that matches a blocked type is released, whatever its name, its other matches, the look limit or the parent's answer.
- A file passes without the parent only if it matches some type, and all the types that it matches are allowed.
- If every signature can be answered within the look limit, a file that the rules allow is never paused or refused, and the gate only refuses a file that the rules block. A finished download has always been decided or paused.
- A download that's still checking holds no more than the look limit, and a paused one takes nothing more.
- No call panics. The process can still be ended by a lack of memory, or by C breaking the header's rules, as with an action that isn't one of the three.

out/gate.h lists the claims too, and calls three that begin with `every method` or `every pub method` "not proved". Stet says that of any such claim, since a function in gate.stet that isn't a method could go around it. These three are proved for `push`, `finish`, `approve` and `deny`, which are the only calls that change a download. That a refusal is final also follows from those calls' own claims, which the header lists as proved. A header from `stet build`, which runs no proofs, calls every claim "not proved".

## What's only tested
Reading the table's text, finding a name's extension, the choice of the likeliest type, the explanations, signatures.txt and the C caller are only tested. So is the rule that chunk sizes change neither the explanation, nor the decision about a file that can't be settled within the look limit. The tests compare the gate with a plain model on generated files, and test/hosts.sh runs it from C, on several threads and on files that other programs wrote.
