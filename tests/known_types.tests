// Every type that signatures.txt should have, written out apart from it. A change to that file
// needs one here too.

import ../src/helpers { hex }
import ./sample_files { Mark, at }

// A sample is just the marks that give a file this type, so every byte of a needed one matters.
pub data KnownType {
  category: Text,
  description: Text,
  extensions: List<Text>,
  samples: List<List<Mark>>,
}

fn zip_with(entry: Str) -> List<Mark> { [at(0, hex("504b0304")), at(30, entry)] }
fn starts(patterns: [List<u8>]) -> List<List<Mark>> { patterns.map(bytes => [at(0, bytes)]) }
fn text(chars: Str) -> List<u8> { copy chars.bytes }

// A ZIP file's sample as `zip -s` writes it.
fn split_twin(marks: [Mark]) -> List<Mark>? {
  if marks[0].bytes != hex("504b0304") { return none }
  [at(0, hex("504b0708"))] + marks[1..].map(mark => Mark { ..mark, offset: mark.offset + 4 })
}

fn known(category: Str, description: Str, extensions: Str, samples: [List<Mark>]) -> KnownType {
  KnownType {
    category,
    description,
    extensions: extensions.words().map(word => copy word),
    samples: samples + samples.filter_map(split_twin),
  }
}

fn pictures() -> List<KnownType> {
  [
    known("pictures", "a JPEG picture", "jpg jpeg", starts([hex("ffd8ff")])),
    known("pictures", "a PNG picture", "png", starts([hex("89504e470d0a1a0a")])),
    known("pictures", "a GIF picture", "gif", starts([text("GIF87a"), text("GIF89a")])),
    known("pictures", "a WebP picture", "webp", [[at(0, "RIFF"), at(8, "WEBP")]]),
    known("pictures", "a bitmap picture", "bmp", [[at(0, "BM"), at(6, hex("00000000"))]]),
    known("pictures", "a TIFF picture", "tif tiff", starts([hex("49492a00"), hex("4d4d002a")])),
    known("pictures", "a HEIF or AVIF picture", "heic avif", [
      [at(4, "ftypheic")],
      [at(4, "ftypavif")],
    ]),
  ]
}

fn music() -> List<KnownType> {
  mp3 = starts(["49443302", "49443303", "49443304", "fffb", "fff3"].map(hex))
  vorbis: List<Mark> = [at(0, "OggS"), at(26, [1]), at(28, "\u{1}vorbis")]
  opus: List<Mark> = [at(0, "OggS"), at(26, [3]), at(30, "OpusHead")]
  [
    known("music", "MP3 music", "mp3", mp3),
    known("music", "FLAC music", "flac", starts([text("fLaC")])),
    known("music", "Ogg music", "ogg opus", [vorbis, opus]),
    known("music", "a WAV recording", "wav", [[at(0, "RIFF"), at(8, "WAVE")]]),
    known("music", "M4A music", "m4a", [[at(4, "ftypM4A ")]]),
  ]
}

fn documents() -> List<KnownType> {
  open_document = zip_with("mimetypeapplication/vnd.oasis.opendocument.")
  [
    known("documents", "a PDF document", "pdf", starts([text("%PDF-")])),
    known("documents", "an RTF document", "rtf", starts([text(`{\rtf1`)])),
    known("documents", "a Word document", "docx", [zip_with("word/document.xml")]),
    known("documents", "an Excel workbook", "xlsx", [zip_with("xl/workbook.xml")]),
    known("documents", "a PowerPoint presentation", "pptx", [zip_with("ppt/presentation.xml")]),
    known("documents", "an OpenDocument file", "odt ods odp", [open_document]),
    known("documents", "an e-book", "epub", [zip_with("mimetypeapplication/epub+zip")]),
  ]
}

fn archives() -> List<KnownType> {
  compressed = starts(["1f8b08", "fd377a585a00", "377abcaf271c", "526172211a07"].map(hex))
  header = at(0, hex("504b0304"))
  zip: List<List<Mark>> = [
    [header],
    [header, Mark { ..at(30, "[Content_Types].xml"), is_needed: false }],
    [header, Mark { ..at(30, "password/document.xml"), is_needed: false }],
  ]

  [
    known("archives", "a ZIP archive", "zip", zip),
    known("archives", "a compressed archive", "gz tgz xz 7z rar", compressed),
    known("archives", "a tar archive", "tar", [[at(257, "ustar")]]),
    known("archives", "a disc image", "iso", [[at(0x8000, "\u{1}CD001")]]),
  ]
}

fn programs() -> List<KnownType> {
  windows: List<Mark> = [at(0, "MZ"), at(0x3c, hex("08010000")), at(0x108, "PE\0\0")]
  package = starts([text("!<arch>\ndebian-binary"), hex("edabeedb")])
  universal = [1, 2, 3, 4].map(processors => hex("cafebabe0000000{processors}"))
  mac = starts([hex("cffaedfe"), text("xar!")] + universal)
  java = [zip_with("META-INF/MANIFEST.MF")] + starts([hex("cafebabe")])
  installer = starts([hex("d0cf11e0a1b11ae1")])
  [
    known("programs", "a Windows program", "exe dll scr cpl", [windows]),
    known("programs", "a DOS program", "com pif", starts([text("MZ")])),
    known("programs", "a Linux program", "appimage run", starts([hex("7f454c46")])),
    known("programs", "a Linux package", "deb rpm", package),
    known("programs", "a Mac program or installer", "dmg pkg", mac),
    known("programs", "a Java program", "jar class", java),
    known("programs", "an Android app", "apk", [zip_with("AndroidManifest.xml")]),
    known("programs", "a Windows app package", "msix appx application msixbundle appxbundle", [
      zip_with("AppxManifest.xml"),
    ]),
    known(
      "programs",
      "an Office file with macros",
      "docm xlsm pptm dotm xltm xlam potm ppsm ppam",
      [zip_with("vbaProject.bin"), zip_with("xl/macrosheets/")],
    ),
    known("programs", "a Windows installer or an old Office file", "msi msp", installer),
    known("programs", "a Windows shortcut", "lnk", starts([hex("4c00000001140200")])),
    known("programs", "a script", "sh command py pyw pyz pl bash zsh rb", starts([text("#!")])),
    known("programs", "a Windows script", "bat cmd ps1 vbs vbe js jse wsf hta reg msc", []),
    known("programs", "a desktop launcher", "desktop", []),
  ]
}

pub fn known_types() -> List<KnownType> {
  pictures() + music() + documents() + archives() + programs()
}
