# A table of common file types to start from. README.md describes the format.
# A ZIP file's entries may be in any order, so the searches for them go on to its end.
# Each ZIP signature has a twin for `zip -s`, which puts "PK" 0708 in front of the first entry.

type pictures "a JPEG picture" .jpg .jpeg
  signature 60 at 0 ffd8ff
type pictures "a PNG picture" .png
  signature 90 at 0 89 "PNG" 0d0a1a0a
type pictures "a GIF picture" .gif
  signature 70 at 0 "GIF87a"
  signature 70 at 0 "GIF89a"
type pictures "a WebP picture" .webp
  signature 80 at 0 "RIFF" and at 8 "WEBP"
type pictures "a bitmap picture" .bmp
  signature 40 at 0 "BM" and at 6 00000000
type pictures "a TIFF picture" .tif .tiff
  signature 50 at 0 "II*" 00
  signature 50 at 0 "MM" 00 "*"
type pictures "a HEIF or AVIF picture" .heic .avif
  signature 80 at 4 "ftypheic"
  signature 80 at 4 "ftypavif"

type music "MP3 music" .mp3
  signature 50 at 0 "ID3" 02
  signature 50 at 0 "ID3" 03
  signature 50 at 0 "ID3" 04
  signature 20 at 0 fffb
  signature 20 at 0 fff3
type music "FLAC music" .flac
  signature 70 at 0 "fLaC"
# An Ogg file's first packet comes after a list of segments, whose length is at offset 26.
type music "Ogg music" .ogg .opus
  signature 90 at 0 "OggS" and at byte(26)+27 01 "vorbis"
  signature 90 at 0 "OggS" and at byte(26)+27 "OpusHead"
type music "a WAV recording" .wav
  signature 80 at 0 "RIFF" and at 8 "WAVE"
type music "M4A music" .m4a
  signature 80 at 4 "ftypM4A "

type documents "a PDF document" .pdf
  signature 70 at 0 "%PDF-"
type documents "an RTF document" .rtf
  signature 70 at 0 "{\rtf1"
type documents "a Word document" .docx
  signature 30 at 0 "PK" 0304 and at 30 onward "word/document.xml"
  signature 30 at 0 "PK" 0708 and at 34 onward "word/document.xml"
type documents "an Excel workbook" .xlsx
  signature 30 at 0 "PK" 0304 and at 30 onward "xl/workbook.xml"
  signature 30 at 0 "PK" 0708 and at 34 onward "xl/workbook.xml"
type documents "a PowerPoint presentation" .pptx
  signature 30 at 0 "PK" 0304 and at 30 onward "ppt/presentation.xml"
  signature 30 at 0 "PK" 0708 and at 34 onward "ppt/presentation.xml"
type documents "an OpenDocument file" .odt .ods .odp
  signature 90 at 0 "PK" 0304 and at 30 "mimetypeapplication/vnd.oasis.opendocument."
  signature 90 at 0 "PK" 0708 and at 34 "mimetypeapplication/vnd.oasis.opendocument."
type documents "an e-book" .epub
  signature 90 at 0 "PK" 0304 and at 30 "mimetypeapplication/epub+zip"
  signature 90 at 0 "PK" 0708 and at 34 "mimetypeapplication/epub+zip"

# The documents above are ZIP files too. They're left out here, or the rule for archives would apply
# to them all.
type archives "a ZIP archive" .zip
  signature 40 at 0 "PK" 0304
    and not at 30 onward "word/document.xml"
    and not at 30 onward "xl/workbook.xml"
    and not at 30 onward "ppt/presentation.xml"
    and not at 30 "mimetypeapplication/vnd.oasis.opendocument."
    and not at 30 "mimetypeapplication/epub+zip"
  signature 40 at 0 "PK" 0708
    and not at 34 onward "word/document.xml"
    and not at 34 onward "xl/workbook.xml"
    and not at 34 onward "ppt/presentation.xml"
    and not at 34 "mimetypeapplication/vnd.oasis.opendocument."
    and not at 34 "mimetypeapplication/epub+zip"
  # A document's entry names also show through an archive that it's packed in. So a ZIP file whose
  # first entry isn't part of a document is an archive, and this outweighs any document found in it.
  signature 40 at 0 "PK" 0304
    and not at 30 "[Content_Types].xml" and not at 30 "_rels/" and not at 30 "docProps/"
    and not at 30 "customXml/" and not at 30 "word/" and not at 30 "xl/" and not at 30 "ppt/"
    and not at 30 "mimetypeapplication/vnd.oasis.opendocument."
    and not at 30 "mimetypeapplication/epub+zip"
  signature 40 at 0 "PK" 0708
    and not at 34 "[Content_Types].xml" and not at 34 "_rels/" and not at 34 "docProps/"
    and not at 34 "customXml/" and not at 34 "word/" and not at 34 "xl/" and not at 34 "ppt/"
    and not at 34 "mimetypeapplication/vnd.oasis.opendocument."
    and not at 34 "mimetypeapplication/epub+zip"
type archives "a compressed archive" .gz .tgz .xz .7z .rar
  signature 60 at 0 1f8b08
  signature 80 at 0 fd "7zXZ" 00
  signature 80 at 0 "7z" bcaf271c
  signature 80 at 0 "Rar!" 1a07
type archives "a tar archive" .tar
  signature 60 at 257 "ustar"
type archives "a disc image" .iso
  signature 60 at 32768 01 "CD001"

type programs "a Windows program" .exe .dll .scr .cpl
  signature 90 at 0 "MZ" and at le32(60) "PE" 0000
type programs "a DOS program" .com .pif
  signature 10 at 0 "MZ"
type programs "a Linux program" .appimage .run
  signature 80 at 0 7f "ELF"
type programs "a Linux package" .deb .rpm
  signature 90 at 0 "!<arch>" 0a "debian-binary"
  signature 70 at 0 edabeedb
type programs "a Mac program or installer" .dmg .pkg
  signature 70 at 0 cffaedfe
  signature 70 at 0 "xar!"
  # This counts the processors that it's built for. A Java class has its version there, 45 or more.
  signature 50 at 0 cafebabe 00000001
  signature 50 at 0 cafebabe 00000002
  signature 50 at 0 cafebabe 00000003
  signature 50 at 0 cafebabe 00000004
type programs "a Java program" .jar .class
  signature 60 at 0 "PK" 0304 and at 30 onward "META-INF/MANIFEST.MF"
  signature 60 at 0 "PK" 0708 and at 34 onward "META-INF/MANIFEST.MF"
  signature 40 at 0 cafebabe
type programs "an Android app" .apk
  signature 70 at 0 "PK" 0304 and at 30 onward "AndroidManifest.xml"
  signature 70 at 0 "PK" 0708 and at 34 onward "AndroidManifest.xml"
type programs "a Windows app package" .msix .appx .application .msixbundle .appxbundle
  signature 70 at 0 "PK" 0304 and at 30 onward "AppxManifest.xml"
  signature 70 at 0 "PK" 0708 and at 34 onward "AppxManifest.xml"
type programs "an Office file with macros" .docm .xlsm .pptm .dotm .xltm .xlam .potm .ppsm .ppam
  signature 80 at 0 "PK" 0304 and at 30 onward "vbaProject.bin"
  signature 80 at 0 "PK" 0708 and at 34 onward "vbaProject.bin"
  signature 80 at 0 "PK" 0304 and at 30 onward "xl/macrosheets/"
  signature 80 at 0 "PK" 0708 and at 34 onward "xl/macrosheets/"
# These two share a container, and its start doesn't tell them apart.
type programs "a Windows installer or an old Office file" .msi .msp
  signature 80 at 0 d0cf11e0a1b11ae1
type programs "a Windows shortcut" .lnk
  signature 80 at 0 4c000000 01140200
type programs "a script" .sh .command .py .pyw .pyz .pl .bash .zsh .rb
  signature 30 at 0 "#!"

# These have no signature, and run because of their names.
type programs "a Windows script" .bat .cmd .ps1 .vbs .vbe .js .jse .wsf .hta .reg .msc
type programs "a desktop launcher" .desktop
