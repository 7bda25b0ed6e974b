# Notes
## Open questions about the spec
None.

## Rules that must always hold
1. No byte is released before the decision, and none of a refused file ever is.
2. An allowed file comes out unchanged, with no byte lost or repeated, even if it's renamed.
3. No name or rename gets a file past a rule. Renaming never makes a blocked type acceptable, and neither a name nor any amount of padding gets a workbook with macros (including Excel 4.0 macros under `xl/macrosheets/`), or a Java, Android or Windows app package, past a block on programs. No rename gets a file saved under a blocked type's extension, or under one that needs approval unless the parent was told its category and has approved.
4. If several types match, the strictest rule applies.
5. An unknown type waits for approval.
6. How the network splits a file never changes the decision.
7. No file, name or rename can crash or stall the download manager, or make the gate hold more than it was told to, plus one chunk. Looking inside a ZIP file takes at most 4 MiB beyond that, and with a 64 MiB limit the worst one takes seconds. However long or many its names, a download keeps no more than it does for one, and a rename takes no longer for a large file than for a small one.
8. A parent who's asked is told each category that they would be approving.
9. An explanation that has been given keeps its words, and a parent is never asked twice.
10. A rule or a table line is never silently read as more lenient than it was written.
11. Packing a file in ZIP files never gets it past its rule, whatever its name, the order, the padding or the depth. That goes for any file that a common tool would unpack from a ZIP file that the gate opens. If its type is blocked, the download isn't saved, and if it needs approval, the download isn't saved until the parent has been told its category and has approved.
12. Entries only make a decision stricter. A ZIP file that can't all be checked may hold any type in the table, and all of them count against it.
13. A sound ZIP file that an ordinary tool wrote in one piece is never called damaged.

## Other rules
### Types
- A type counts against a file even if its stored offset always lies past the look limit, such as `byte(0)+2000000` with a limit of 1 MiB, unless the file ends within the limit or another check fails. A `within` search is answered at the end of its range, whatever comes later.
- In signatures.txt, a ZIP file whose first entry isn't part of a document is an archive, even if there's a document in it. A packaged program is only known by an entry's usual name, spelled exactly.
- A ZIP file with no entries begins with `PK` 05 06, so it isn't opened, and is of no known type.
- Padding after a stored entry is also judged as part of it, since a tool could unpack it so. But an inner ZIP file is judged, and counts toward the look limit, without its padding.

### Names
- A name is read without regard to ASCII case, up to any zero byte, and without the trailing dots, spaces or `::$DATA` that Windows drops. An extension that several types list brings in all of their rules.
- An entry's name also counts without the bytes 1 to 31, 127 and 255, a final `;` and any digits after it, or final `/.` and `/..` parts. Those may have either kind of slash, or several, as in `run.bat//.`. A name from DOS, OS/2 or Windows NT (systems 0, 6 and 11) is first converted as `unzip` converts it, so that byte 152 is dropped and byte 213 is an `i`.
- An entry's name counts even if the entry can't be unpacked, and so does its Unicode name. A folder such as `node.js/` has no effect.

### Explanations
- An explanation never quotes a download's or an entry's name, apart from an extension that's in the table.
- Of the entries in one category, the explanation names the heaviest match, or else a name. The first in the file wins a tie. Likewise, the first reason that's found why a file can't all be checked is the one that's given.
- An entry whose type can't be ruled out within its 65,536 bytes is explained as in "It contains a file that may be a program, but the part that would tell is too far in to check."
- A locked or unfamiliar entry is explained as that, even if its sizes disagree, as they do from `zip -0 -P` on a pipe.

### Damage
- A ZIP file is damaged if its directory is missing, as in the first part of a split archive, leaves out an entry, or disagrees with an entry's header about its name or method. It's also damaged if entries overlap, or the bytes that are needed won't unpack.
- It's damaged if its end record is wrong about the directory's place, size or count, or if tools may disagree about which directory is the file's. That includes one with a second ZIP file after it or in its comment, since tools would open the second.
- A ZIP64 file is damaged unless its end records agree, and say that it's all on one disk. If bytes follow the end of a ZIP64 file or of one that `zip -s` wrote, or any ZIP file's comment is cut short, a tool may go by an earlier end record. So it's damaged if its last 65 KiB hold one, even that of a harmless inner ZIP file.
- An entry is damaged if its stated sizes disagree with each other, or with its data as far as the gate unpacks it.
- A header may leave its sizes until after the data, but the entry is damaged if they aren't there. So is a stored one that other such sizes would end at another place.
- If bytes that look like an unlisted entry's header come in or after a large deflated entry, its data has to be sound to its end, and end where it's said to. Otherwise only the part that's unpacked counts.
- Padding between entries and bytes after the end aren't damage in themselves, and checksums aren't checked.
