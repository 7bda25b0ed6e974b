# Notes
## Open questions about the spec
- **Should the gate look inside files, or at their ends?** It doesn't, since the spec holds back only the start. So a Java program that's appended to a picture passes, and so does a program that's added to a Word document, or an OpenDocument file with macros. Allowing archives allows any program in one, including a `.pyz` that's renamed `.zip`. The alternative is to hold and unpack whole files.
- **Should an extension that isn't in the table wait?** Here it has no effect, and no list has every extension that a computer may run. So a script that begins with `GIF89a` passes as `cat.tcl`. The alternative also asks about harmless names such as `cat.jfif`.
- **Should old Office files count as documents?** In signatures.txt, .doc and .xls files count as programs, since their start is the same as a Windows installer's. Allowing them would allow a renamed installer.
- **What may the claimed name do?** The spec only says that it can't make a blocked type acceptable. Here it can make a decision stricter, and never more lenient. A picture named `cat.bat` gets the rule for programs, since the computer would run it as one.
- **What do weights decide, if the strictest rule always applies?** Here they only choose which type the explanation names. They never outvote a rule.
- **How much may be held back?** A file's own offset can point gigabytes ahead, so the manager sets how far the gate looks. A signature that can't be answered by then counts against the file, so a far offset can't turn a refusal into a question. It never counts in the file's favor. A `within` search is answered at the end of its range, whatever comes later.
- **Can the parent overrule a refusal?** Here they can't. They answer only for a paused download, and change the rules for anything else.

## Rules that must always hold
1. No byte is released before the decision, and none of a refused file ever is.
2. An allowed file comes out unchanged.
3. Renaming a file never makes a blocked type acceptable.
4. If several types match, the strictest rule applies.
5. An unknown type waits for approval.
6. How the network splits a file never changes the decision.
7. No file or name can crash the download manager, or make the gate hold more than it was told to, plus one chunk.
8. A parent who's asked is told each category that they would be approving.
9. No name and no amount of padding gets a workbook with macros, or a Java, Android or Windows app package, past a block on programs.
10. A rule or a table line is never silently read as more lenient than it was written.

## Other rules
- A category with no rule waits for approval. If it has several rules, the strictest applies.
- A policy is refused if a rule names a category that isn't in the table, or if the look limit is too small for the table's fixed offsets.
- Plain text and empty files have no signature, so they wait as unknown types.
- A decision waits until every signature is answered, the file ends or the look limit is passed. With signatures.txt that's about 32 KiB, or as far as a Windows program's header, or the whole of a ZIP file.
- A name is read without regard to ASCII case, up to any zero byte, and without the trailing dots, spaces or `::$DATA` that Windows drops. An extension that several types list brings in all of their rules.
- An explanation never quotes the name, apart from an extension that's in the table. It stays the same after the parent answers.
- In signatures.txt, a ZIP file whose first entry isn't part of a document is an archive, even if there's a document in it.
