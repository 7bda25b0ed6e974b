fn extension_of(claimed: [u8]) -> Text {
  file_type = FileType { category: "a", description: "b", extensions: ["exe", "tar.gz"] }
  Name.new(claimed, [file_type]).extension_for(file_type) else "none"
}

test extension_of {
  "setup.exe"        => "exe"
  "SETUP.Exe"        => "exe"
  ".exe"             => "exe"
  "cat.jpg.exe"      => "exe"
  "setup.exe . ."    => "exe"
  "setup.exe::$DATA" => "exe"
  "setup.exe\0.jpg"  => "exe"
  "game.tar.gz"      => "tar.gz"
  "setup.exe.jpg"    => "none"
  "annexe"           => "none"
  "exe"              => "none"
  ""                 => "none"
}

test "a name needn't be UTF-8" { expect extension_of(concat([[255], ".exe"])) == "exe" }

test "only the end of a long name is kept, and padding can't push its extension out" {
  file_type = FileType { category: "a", description: "b", extensions: ["exe"] }
  claimed = "a".repeat(1000) + ".EXE" + each("", ". ".repeat(1000), " ".repeat(1000) + "::$DATA.")
  expect Name.new(claimed, [file_type]).ending == ".exe"
}

type Padding = dot | space

fn padded(text: Str, padding: [Padding]) -> Text {
  text + padding.map(piece => if piece is :dot { "." } else { " " }).join("")
}

test "no stem, case or dropped ending hides an extension" (
  stem: List<u8>,
  before: List<Padding>,
  after: List<Padding>,
  hidden: List<u8>,
) {
  ending = padded(padded(each(".exe", ".eXE"), before) + each("", "::$DATA", "::$data"), after)
  expect extension_of(concat([stem.filter(byte => byte != 0), ending, [0], hidden])) == "exe"
}
