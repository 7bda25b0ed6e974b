// The table of file types, and the reader of its text. README.md describes the format.

must not panic

import codec
import ./signature { Check, Format, Hop, Offset, Signature }

// A file is of this type if it matches any of the signatures. The extensions are in lower case,
// without their dot.
pub data FileType {
  category: Text,
  description: Text,
  extensions: List<Text>,
  signatures: List<Signature> = [],
}

// What's wrong with a line of the table. Lines are counted from 1.
pub data BadLine { line: Int, problem: Text }

type Expected { what: Text }

// What's left of a line.
type Words { rest: Str }

pub fn parse(text: [u8]) -> List<FileType> fails BadLine {
  var types = List<FileType>()
  for index, line in text.lines() {
    add_line(edit types, line) catch e {
      fail BadLine { line: index + 1, problem: "expected {e.what}" }
    }
  }

  types
}

fn add_line(edit types: List<FileType>, line: [u8]) fails Expected {
  var words = Words { rest: (line.utf8() else fail Expected { what: "UTF-8 text" }).trim() }
  if words.is_done() { return }
  if words.skip("type") {
    types.push(words.file_type())
    return
  }

  if types.is_empty() { fail Expected { what: "`type`" } }
  edit signatures = types[types.size - 1].signatures
  if words.skip("signature") {
    weight = words.number("a weight")

    // A signature of only negated checks would give a type to every unknown file.
    signatures.push(Signature { weight, checks: [words.check(is_negated: false)] })
  }

  while not words.is_done() {
    if signatures.is_empty() or not words.skip("and") {
      fail Expected { what: "`type`, `signature`, or `and` after a signature" }
    }

    is_negated = words.skip("not")
    signatures[signatures.size - 1].checks.push(words.check(is_negated))
  }
}

fn Words.is_done(self) -> Bool { @rest.is_empty() or @rest.starts_with("#") }

fn Words.peek(self) -> Str { @rest.words().first() else "" }

fn Words.next(edit self) -> Str {
  word = @peek()
  @rest = @rest.trim_prefix(word).trim_start()
  word
}

fn Words.skip(edit self, keyword: Str) -> Bool {
  if @peek() != keyword { return false }
  _ = @next()
  true
}

fn Words.number(edit self, what: Str) -> u32 fails Expected {
  parse_number(@next()) else fail Expected { what }
}

fn Words.quoted(edit self) -> Str fails Expected {
  (inside, after) = (@rest.strip_prefix("\"") else fail Expected { what: "a quoted text" }).cut('"')
  @rest = (after else fail Expected { what: "a closing quote" }).trim_start()
  inside
}

fn Words.file_type(edit self) -> FileType fails Expected {
  category = @next()
  description = @quoted()
  var extensions = List<Text>()
  while not @is_done() {
    extension = @next().strip_prefix(".") else ""
    if extension.is_empty() { fail Expected { what: "an extension, such as .exe" } }
    extensions.push(extension.lower_ascii())
  }

  FileType { category, description, extensions }
}

fn Words.check(edit self, is_negated: Bool) -> Check fails Expected {
  if not @skip("at") { fail Expected { what: "`at`" } }
  offset = parse_offset(@next()) else fail Expected { what: "an offset, such as 8 or le32(60)+4" }
  slack: u32 = if @skip("within") { @number("a number of bytes") } else { 0 }

  var pattern = List<u8>()
  while not @is_done() and @peek() != "and" {
    if @rest.starts_with("\"") {
      pattern.extend(@quoted())
    } else {
      pattern.append(codec.from_hex(@next())
        else fail Expected { what: "hex bytes or a quoted text" })
    }
  }

  if pattern.is_empty() { fail Expected { what: "some bytes to look for" } }
  Check { offset, pattern, slack, is_negated }
}

// In `be16(le32(60)+4)+2`, the innermost hop is taken first.
fn parse_offset(word: Str) -> Offset? {
  openings = word.split('(').list()
  closings = (try openings.last()).split(')').list()
  if openings.size != closings.size { return none }

  var offset = Offset { start: try parse_number(try closings.first()) }
  for depth in 1..closings.size {
    format = try Format.from_name(openings[openings.size - 1 - depth])
    after = closings[depth]
    add: u32 = if after.is_empty() { 0 } else { try parse_number(try after.strip_prefix("+")) }
    offset.hops.push(Hop { format, add })
  }

  offset
}

fn parse_number(word: Str) -> u32? {
  if word.strip_prefix("0x") is some(digits) { return u32.of(try digits.parse_digits(16)) }
  u32.of(try word.parse_digits(10))
}
