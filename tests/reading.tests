// Expects a good table to be read as it was written, and a slip in one not to lose a rule.

import random
import ../src/catalog
import ../src/name { Name }
import ./drawing { Scale, draw_table, write_table }

test "a table reads back as it was written" (seed: u64) {
  var rng = random.new(seed)

  // These include each byte that means something outside quotes.
  scale = Scale { numbers: each(10, 1 << 32), bytes: concat(["\"#.() \t\r\n\\aZ0", [0, 0xff]]) }
  types = draw_table(edit rng, scale)
  expect catalog.parse(write_table(edit rng, types)) == types
}

test "a stray character beside an extension is either reported or harmless" {
  stray = Char.of(u32(each(0..0x100))) else panic("these are all characters")

  // These just spell another extension.
  if stray is 'a'..='z' | 'A'..='Z' | '0'..='9' | '_' | '-' | '+' | '~' | '$' | '!' { return }

  listed = each(".bat{stray}", ".bat{stray} .cmd", "{stray}.bat", ".{stray}bat")
  if listed.starts_with("#") { return }  // This is a comment.
  types = catalog.parse("type programs \"a script\" {listed}") catch _ { return }
  expect Name.new("cat.bat", types).suggests(types[0])
}

test "real extensions with unusual characters are accepted" {
  extension = each("7z", "tar.gz", "c++", "ex_", "appref-ms", "txt~", "$$$", "!ut")
  types = catalog.parse("type a \"b\" .{extension}")
  expect Name.new("cat.{extension}", types).suggests(types[0])
}
