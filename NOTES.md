# Notes
## Open questions about the spec
None.

## Rules that must always hold
1. No byte is released before the decision, and none of a refused file ever is.
2. An allowed file comes out unchanged, with no byte lost or repeated, even if it's renamed.
3. No name or rename gets a file past a rule. Renaming never makes a blocked type acceptable, and neither a name nor any amount of padding gets a workbook with macros (including Excel 4.0 macros under `xl/macrosheets/`), or a Java, Android or Windows app package, past a block on programs. No rename gets a file saved under a blocked type's extension, or under one that needs approval unless the parent was told its category and has approved.
4. If several types match, the strictest rule applies.
5. An unknown type waits for approval.
6. How the network splits a file never changes the decision.
7. No file, name or rename can crash or stall the download manager, or make the gate hold more than it was told to, plus one chunk. Looking inside a ZIP file takes at most 4 MiB beyond that, and with a 64 MiB limit the worst one takes seconds. However long or many its names, a download keeps no more than it does for one, and a rename takes no longer for a large file than for a small one.
8. A parent who's asked is told each category that they would be approving.
9. An explanation that has been given keeps its words, and a parent is never asked twice.
10. A rule or a table line is never silently read as more lenient than it was written.
11. Packing a file in ZIP files that the gate opens never gets it past its rule, whatever its name, the order, the padding or the depth. That goes for any file that a common tool would unpack from them. If its type is blocked, the download isn't saved, and if it needs approval, the download isn't saved until the parent has been told its category and has approved.
12. Entries only make a decision stricter. A ZIP file that can't all be checked may hold any type in the table, and all of them count against it.
13. A sound ZIP file that an ordinary tool wrote in one piece is never called damaged.

## Other rules
- The gate looks inside each download that begins with `PK` 03 04 or `PK` 07 08, and README.md gives the rules and limits for that. It opens no other archive, and doesn't look for appended files. So a Java program that's appended to a picture passes, and allowing archives allows any program in a 7z file. A ZIP file with anything else in front of it counts as appended, so it's judged by what's in front. An entry of no known type has no effect, so an OpenDocument file with Basic macros passes.
- A long ZIP file that matches no type for sure waits, even if every category is allowed.
- An extension that isn't in the table has no effect, so a script that begins with `GIF89a` passes as `cat.tcl`.
- In signatures.txt, old Office files (.doc and .xls) count as programs, since their start is the same as a Windows installer's.
- A name only makes a decision stricter. A picture named `cat.bat` gets the rule for programs, since the computer would run it as one.
- A download that's still checking takes any new name, and only its last one counts.
- A rename never changes a decision. So a paused or passing download turns down a name that brings in a blocked type, or a category that needs approval and that the parent wasn't asked about. It takes any other. Approving an unknown type approves no category, and a download that was paused only for its name stays paused under a harmless one.
- Weights only choose which type the explanation names. They never outvote a rule.
- A type that can't be ruled out within the look limit counts against the file, and never for it. That includes one whose stored offset always lies past the limit, such as `byte(0)+2000000` with a limit of 1 MiB. A `within` search is answered at the end of its range, whatever comes later.
- The parent can't overrule a refusal. They answer only for a paused download, and change the rules for anything else.
- A category with no rule waits for approval. If it has several rules, the strictest applies.
- A policy is refused if a rule names a category that isn't in the table, or if the look limit is too small for the table's fixed offsets.
- Plain text and empty files have no signature, so they wait as unknown types.
- A decision waits until every signature is answered, the file ends or the look limit is passed. With signatures.txt that's about 32 KiB, or as far as a Windows program's header. With any table, a ZIP file waits for its end or the limit.
- A name is read without regard to ASCII case, up to any zero byte, and without the trailing dots, spaces or `::$DATA` that Windows drops. An extension that several types list brings in all of their rules.
- An entry's name is tidied in two more ways than README.md lists, since common tools do so. Doubled slashes before a final `.` or `..` count as one, as in `run.bat//.`. And a name from DOS or Windows is converted as `unzip` converts it, so that byte 152 is dropped and byte 213 is an `i`.
- An explanation never quotes the name, apart from an extension that's in the table. It stays the same after the parent answers.
- In signatures.txt, a ZIP file whose first entry isn't part of a document is an archive, even if there's a document in it.
- Of the entries in one category, the explanation names the heaviest match, or else a name. The first in the file wins a tie. A name counts even if its entry can't be unpacked, and so does an entry's Unicode name.
- An entry whose type can't be ruled out within its 65,536 bytes is explained as in "It contains a file that may be a program, but the part that would tell is too far in to check."
- An entry is damaged if its header leaves its sizes until after the data, and they aren't there. So is a stored one that other such sizes would end at another place. A locked or unfamiliar entry is explained as that, even if its sizes disagree, as they do from `zip -0 -P` on a pipe.
- If bytes that look like an unlisted entry's header come in or after a large deflated entry, its data has to be sound to its end, and end where it's said to. Otherwise only the part that's unpacked counts.
- Padding between entries and bytes after the end aren't damage, but padding after a stored entry is also judged as part of it, since a tool could unpack it so.
- A ZIP file is damaged if its end record is wrong about the directory's place, size or count. That includes one with a second ZIP file after it or in its comment, since tools would open the second.
- A ZIP64 file is damaged unless its end records agree, and say that it's all on one disk. If bytes follow the end of a ZIP64 file or of one that `zip -s` wrote, or any ZIP file's comment is cut short, a tool may go by an earlier end record. So it's damaged if its last 65 KiB hold one, even that of a harmless inner ZIP file.
- A ZIP file with no entries begins with `PK` 05 06, so it isn't opened, and waits as an unknown type.
