# Notes
## Open questions about the spec
- **Should a long ZIP file pass if it could only be an allowed type, though it's not known which?** One that begins like an Office file, with no main part within the look limit, may be a document or an archive. It matches neither for sure, so by rule 5 it waits even if documents, archives and programs are all allowed. The alternative is to let types that can't be ruled out count in a file's favor.

## Rules that must always hold
1. No byte is released before the decision, and none of a refused file ever is.
2. An allowed file comes out unchanged.
3. Renaming a file never makes a blocked type acceptable.
4. If several types match, the strictest rule applies.
5. An unknown type waits for approval.
6. How the network splits a file never changes the decision.
7. No file or name can crash the download manager, or make the gate hold more than it was told to, plus one chunk.
8. A parent who's asked is told each category that they would be approving.
9. No name and no amount of padding gets a workbook with macros, or a Java, Android or Windows app package, past a block on programs.
10. A rule or a table line is never silently read as more lenient than it was written.

## Other rules
- The gate doesn't unpack files or look for appended ones. So a Java program that's appended to a picture passes, and so does a program that's added to a Word document, or an OpenDocument file with macros. A ZIP file with anything in front of it counts as appended, so it's judged by what's in front. Allowing archives allows any program in one that the table doesn't know by an entry's name, including a `.pyz` that's renamed `.zip`.
- An extension that isn't in the table has no effect, so a script that begins with `GIF89a` passes as `cat.tcl`.
- In signatures.txt, old Office files (.doc and .xls) count as programs, since their start is the same as a Windows installer's.
- A name only makes a decision stricter. A picture named `cat.bat` gets the rule for programs, since the computer would run it as one.
- Weights only choose which type the explanation names. They never outvote a rule.
- A type that can't be ruled out within the look limit counts against the file, and never for it. That includes one whose stored offset always lies past the limit, such as `byte(0)+2000000` with a limit of 1 MiB. A `within` search is answered at the end of its range, whatever comes later.
- The parent can't overrule a refusal. They answer only for a paused download, and change the rules for anything else.
- A category with no rule waits for approval. If it has several rules, the strictest applies.
- A policy is refused if a rule names a category that isn't in the table, or if the look limit is too small for the table's fixed offsets.
- Plain text and empty files have no signature, so they wait as unknown types.
- A decision waits until every signature is answered, the file ends or the look limit is passed. With signatures.txt that's about 32 KiB, or as far as a Windows program's header, or the whole of a ZIP file.
- A name is read without regard to ASCII case, up to any zero byte, and without the trailing dots, spaces or `::$DATA` that Windows drops. An extension that several types list brings in all of their rules.
- An explanation never quotes the name, apart from an extension that's in the table. It stays the same after the parent answers.
- In signatures.txt, a ZIP file whose first entry isn't part of a document is an archive, even if there's a document in it.
