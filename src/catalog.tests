test "a table is read into types, signatures and checks" {
  text = """
    # Comments and blank lines are skipped.

    type programs "a Windows program" .exe .DLL  # So is the end of this line.
      signature 90 at 0 "MZ" and at le32(0x3c) "PE" 0000
        and not at 2 within 9 "a # and" ff
    type programs "a batch file" .bat
    """

  header = Offset { start: 60, hops: [Hop { format: :le32, add: 0 }] }
  checks: List<Check> = [
    Check { offset: Offset { start: 0 }, pattern: ['M', 'Z'] },
    Check { offset: header, pattern: ['P', 'E', 0, 0] },
    Check {
      offset: Offset { start: 2 },
      pattern: concat(["a # and", [255]]),
      slack: 9,
      is_negated: true,
    },
  ]

  expect parse(text) == [
    FileType {
      category: "programs",
      description: "a Windows program",
      extensions: ["exe", "dll"],
      signatures: [Signature { weight: 90, checks }],
    },
    FileType { category: "programs", description: "a batch file", extensions: ["bat"] },
  ]
}

test "the innermost hop comes first" {
  hops: List<Hop> = [Hop { format: :le32, add: 4 }, Hop { format: :be16, add: 2 }]
  expect parse_offset("be16(le32(60)+4)+2") == some(Offset { start: 60, hops })
}

test "a malformed offset is refused" {
  word = each("", "-1", "4294967296", "le32(60", "60)", "le64(0)", "(0)", "le32(0)4", "le32)0(")
  expect parse_offset(word) is none
}

fn problem_with(line: Str) -> Text {
  _ = parse("type a \"b\"\r\n{line}\r\n") catch e { return "{e.line}: {e.problem}" }
  "none"
}

test problem_with {
  `signature 1 at 0 "x"`          => "none"
  `type programs exe`             => "2: expected a quoted text"
  `type programs "a program`      => "2: expected a closing quote"
  `type programs "a program" exe` => "2: expected an extension, such as .exe"
  `signature at 0 "x"`            => "2: expected a weight"
  `signature 1`                   => "2: expected `at`"
  `signature 1 not at 0 "x"`      => "2: expected `at`"
  `signature 1 at 0 "x" and`      => "2: expected `at`"
  `signature 1 at "x"`            => "2: expected an offset, such as 8 or le32(60)+4"
  `signature 1 at 0 within "x"`   => "2: expected a number of bytes"
  `signature 1 at 0 onward "x"`   => "none"
  `signature 1 at 0 onward`       => "2: expected some bytes to look for"
  `signature 1 at 0 ""`           => "2: expected some bytes to look for"
  `signature 1 at 0 4d5`          => "2: expected hex bytes or a quoted text"
  `and at 0 "x"`                  => "2: expected `type`, `signature`, or `and` after a signature"
  `signatrue 1 at 0 "x"`          => "2: expected `type`, `signature`, or `and` after a signature"
}

test "a comma after an extension is refused" {
  expect problem_with(`type programs "a script" .bat, .cmd`)
    == "2: expected an extension, such as .exe"
}

test "a search can't be both onward and within a range" {
  expect problem_with("signature 1 at 0 {each("onward within 10", "within 10 onward")} 00")
    == "2: expected hex bytes or a quoted text"
}

test "a quoted text can't go on past a line end" {
  expect problem_with("signature 1 at 0 \"a{each("\n", "\r\n", "\r")}b\"")
    == "2: expected a closing quote"
}

test "a number too large for 32 bits is refused" {
  expect parse_number(each("4294967295", "0xffffffff")) == some(0xffff_ffff)
  expect parse_number(each("4294967296", "0x100000000")) is none
}

test "a check on a line of its own needs its `and`" {
  expect problem_with("signature 1 at 0 00\n{each("at", "not at")} 1 00")
    == "3: expected `type`, `signature`, or `and` after a signature"
}

test "a table is text, and begins with a type" {
  expect parse(`signature 1 at 0 "x"`) fails BadLine { line: 1, problem: "expected `type`" }
  expect parse([10, 255]) fails BadLine { line: 2, problem: "expected UTF-8 text" }
}
