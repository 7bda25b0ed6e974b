// Expects a good table to be read as it was written, and a slip in one not to lose a rule.

import random
import ../gate { Download }
import ../src/catalog { BadLine }
import ../src/helpers { rule }
import ../src/name { Name }
import ../src/policy { Policy }
import ./drawing { Scale, draw_table, line_ends, pick, write_table }

test "a table reads back as it was written" (seed: u64) {
  var rng = random.new(seed)

  // These include each byte that means something outside quotes.
  scale = Scale { numbers: each(10, 1 << 32), bytes: concat(["\"#.() \t\r\n\\aZ0", [0, 0xff]]) }
  types = draw_table(edit rng, scale)
  expect catalog.parse(write_table(edit rng, types)) == types
}

test "a stray character beside an extension is either reported or harmless" {
  stray = Char.of(u32(each(0..0x100))) else panic("these are all characters")

  // These just spell another extension.
  if stray is 'a'..='z' | 'A'..='Z' | '0'..='9' | '_' | '-' | '+' | '~' | '$' | '!' { return }

  listed = each(".bat{stray}", ".bat{stray} .cmd", "{stray}.bat", ".{stray}bat")
  if listed.starts_with("#") { return }  // This is a comment.
  types = catalog.parse("type programs \"a script\" {listed}") catch _ { return }
  expect Name.new("cat.bat", types).suggests(types[0])
}

test "a comment that ends with a lone carriage return doesn't swallow the next line" {
  text = each("", "\u{feff}")
    + "type pictures \"a GIF\" .gif\nsignature 1 at 0 \"GIF89a\"\ntype programs \"a script\" .sh\n"
    + "# by name\rtype programs \"a Windows script\" .bat\n"

  policy = Policy.new(text, [rule("pictures", :allow), rule("programs", :block)], 100)
  var download = Download.new(policy, "cat.bat")
  expect download.push("GIF89a") == "" and download.status() == :refused
}

test "each kind of line end counts as one line" {
  expect catalog.parse("# one\r# two\r\n# three\noops") fails BadLine {
    line: 4,
    problem: "expected `type`",
  }
}

test "a bad line is reported by its number, however the lines before it end" (seed: u64) {
  var rng = random.new(seed), text: Text = pick(edit rng, ["", "\u{feff}"])
  count = rng.below(10)
  for _ in 0..count {
    line = pick(edit rng, ["", " ", "# note", "type a \"b\"", "type a \"b\" .c # note"])
    end = pick(edit rng, line_ends)

    // An empty line can't be written between a CR and an LF.
    text.add(if text.ends_with("\r") and line == "" and end == "\n" { "\r\n" } else { line + end })
  }

  expect catalog.parse("{text}type a b{pick(edit rng, line_ends)}") fails BadLine {
    line: count + 1,
    problem: "expected a quoted text",
  }
}

test "one byte order mark is skipped, and only at the very start" {
  expect catalog.parse("\u{feff}").is_empty() and catalog.parse("\u{feff}type a \"b\"").size == 1
  (start, line) = each(("\u{feff}\u{feff}", 1), (" \u{feff}", 1), ("\n\u{feff}", 2))
  expect catalog.parse("{start}type a \"b\"") fails BadLine { line, problem: "expected `type`" }
}

test "real extensions with unusual characters are accepted" {
  extension = each("7z", "tar.gz", "c++", "ex_", "appref-ms", "txt~", "$$$", "!ut")
  types = catalog.parse("type a \"b\" .{extension}")
  expect Name.new("cat.{extension}", types).suggests(types[0])
}
