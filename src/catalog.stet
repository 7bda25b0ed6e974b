// The table of file types, and the reader of its text. README.md describes the format.

part table_format

must not panic

import codec
import ./signature { Check, Format, Hop, Offset, Signature }

// A file is of this type if it matches any of the signatures. The extensions are in lower case,
// without their dot.
pub data FileType {
  category: Text,
  description: Text,
  extensions: List<Text>,
  signatures: List<Signature> = [],
}

// What's wrong with a line of the table. Lines are counted from 1.
pub data BadLine { line: Int, problem: Text }

type Expected { what: Text }

// What's left of a line.
type Words { rest: Str }
  claim @rest.bytes.word_start(0) == 0

const byte_order_mark = "\u{feff}"
const line_ends = ascii_set("\r\n")

// A line ends at LF, CRLF or a lone CR.
pub fn parse(text: [u8]) -> List<FileType> fails BadLine {
  claim if succeeds { held_by(result) == said_by(text) }
  claim terminates

  var types = List<FileType>(), rest = text.strip_prefix(byte_order_mark) else text, line = 1
  while not rest.is_empty() {
    // The types so far hold just what the lines so far say.
    invariant held_by(types) + said_from(rest) == said_by(text)
    decreases rest.size

    end = rest.find_in_or_end(line_ends)
    add_line(edit types, rest[..end]) catch e {
      fail BadLine { line, problem: "expected {e.what}" }
    }

    if end == rest.size { break }
    proof empty_line_says_nothing(rest[end + 1..])
    rest = rest[end..].strip_prefix("\r\n") else rest[end + 1..]
    line += 1
  }

  types
}

fn add_line(edit types: List<FileType>, line: [u8]) fails Expected {
  claim if succeeds { held_by(types) == held_by(old types) + said_on(line.trim()) }

  var words = Words { rest: (line.utf8() else fail Expected { what: "UTF-8 text" }).trim() }
  if words.is_done() { return }
  if words.skip("type") {
    types.push(words.file_type())
    return
  }

  if types.is_empty() { fail Expected { what: "`type`" } }
  add_checks(edit types[types.size - 1].signatures, edit words)
  proof last_type_grew(old types, types, said_on(line.trim()))
}

// Reads a line that begins a signature, or goes on with the last one.
fn add_checks(edit signatures: List<Signature>, edit words: Words) fails Expected {
  spec all = (old signatures).flat_map(signature_facts) + said_on(old words.rest.bytes)

  claim if succeeds { signatures.flat_map(signature_facts) == all }

  if words.skip("signature") {
    weight = words.number("a weight")

    // A signature of only negated checks would give a type to every unknown file.
    signatures.push(Signature { weight, checks: [words.check(is_negated: false)] })
  }

  while not words.is_done() {
    invariant signatures.flat_map(signature_facts) + said_on(words.rest.bytes) == all
    decreases words.rest.size

    if signatures.is_empty() or not words.skip("and") {
      fail Expected { what: "`type`, `signature`, or `and` after a signature" }
    }

    prove signatures.flat_map(signature_facts) + said_on(words.rest.bytes) == all
    spec rest = said_on(words.rest.bytes)
    is_negated = words.skip("not")
    prove rest == negation_facts(is_negated) + said_on(words.rest.bytes)
    check = words.check(is_negated)
    spec before = signatures
    spec added = check
    prove rest == check_facts(added) + said_on(words.rest.bytes)
    signatures[signatures.size - 1].checks.push(check)
    proof last_signature_grew(before, signatures, added)
  }
}

fn Words.is_done(self) -> Bool { @rest.is_empty() or @rest.starts_with("#") }

fn Words.peek(self) -> Str {
  claim result.bytes == first_word(@rest.bytes)

  @rest.words().first() else ""
}

fn Words.next(edit self) -> Str {
  claim result.bytes == first_word(old @rest.bytes) and @rest.bytes == after_word(old @rest.bytes)

  word = @peek()
  @rest = @rest.trim_prefix(word).trim_start()
  word
}

fn Words.skip(edit self, keyword: Str) -> Bool {
  claim result == (first_word(old @rest.bytes) == keyword.bytes)
  claim @rest.bytes == if result { after_word(old @rest.bytes) } else { old @rest.bytes }

  if @peek() != keyword { return false }
  _ = @next()
  true
}

fn Words.number(edit self, what: Str) -> u32 fails Expected {
  parse_number(@next()) else fail Expected { what }
}

fn Words.quoted(edit self) -> Str fails Expected {
  claim if succeeds {
    result.bytes == quoted_text(old @rest.bytes) and @rest.bytes == after_quote(old @rest.bytes)
  }

  (inside, after) = (@rest.strip_prefix("\"") else fail Expected { what: "a quoted text" }).cut('"')
  @rest = (after else fail Expected { what: "a closing quote" }).trim_start()
  inside
}

fn Words.file_type(edit self) -> FileType fails Expected {
  spec after = after_word(old @rest.bytes)

  claim if succeeds {
    type_facts(result)
      == [:file_type(first_word(old @rest.bytes), quoted_text(after))] + said_on(after_quote(after))
  }

  category = @next()
  description = @quoted()
  var extensions = List<Text>()
  while not @is_done() {
    invariant extensions.map(extension_fact) + said_on(@rest.bytes) == said_on(after_quote(after))

    extension = @next().strip_prefix(".") else ""
    if not is_extension(extension) { fail Expected { what: "an extension, such as .exe" } }
    extensions.push(extension.lower_ascii())
  }

  FileType { category, description, extensions }
}

const extension_symbols = ascii_set("._-+~$!")

// If a slip such as `.bat,` were accepted, files named .bat would silently lose their rule.
fn is_extension(word: [u8]) -> Bool {
  if word.is_empty() or word.starts_with(".") or word.ends_with(".") { return false }
  word.all(byte => byte.is_letter() or byte.is_digit() or extension_symbols.has(byte))
}

fn Words.check(edit self, is_negated: Bool) -> Check fails Expected {
  claim @rest.size <= old @rest.size
  claim if succeeds {
    check_facts(result) + said_on(@rest.bytes)
      == negation_facts(is_negated) + said_on(old @rest.bytes)
  }

  if not @skip("at") { fail Expected { what: "`at`" } }
  offset = parse_offset(@next()) else fail Expected { what: "an offset, such as 8 or le32(60)+4" }
  is_onward = @skip("onward")
  slack: u32 = if not is_onward and @skip("within") { @number("a number of bytes") } else { 0 }

  var pattern = List<u8>()
  while not @is_done() and @peek() != "and" {
    invariant offset_facts(offset)
        + onward_facts(is_onward)
        + slack_facts(slack)
        + byte_facts(pattern)
        + said_on(@rest.bytes)
      == said_on(old @rest.bytes)

    if @rest.starts_with("\"") {
      pattern.extend(@quoted())
    } else {
      pattern.append(codec.from_hex(@next())
        else fail Expected { what: "hex bytes or a quoted text" })
    }
  }

  if pattern.is_empty() { fail Expected { what: "some bytes to look for" } }
  Check { offset, pattern, slack, is_onward, is_negated }
}

// In `be16(le32(60)+4)+2`, the innermost hop is taken first.
fn parse_offset(word: Str) -> Offset? {
  claim if result is some(offset) { offset_facts(offset) == offset_in(word.bytes) }

  openings = word.split('(').list()
  closings = (try openings.last()).split(')').list()
  if openings.size != closings.size { return none }

  var offset = Offset { start: try parse_number(try closings.first()) }
  for depth in 1..closings.size {
    invariant offset.start == number_in(closings[0].bytes) and offset.hops.size == depth - 1
    invariant every index, hop in offset.hops {
      hop_fact(hop) == hop_in(openings[openings.size - 2 - index].bytes, closings[index + 1].bytes)
    }

    format = try Format.from_name(openings[openings.size - 1 - depth])
    after = closings[depth]
    add: u32 = if after.is_empty() { 0 } else { try parse_number(try after.strip_prefix("+")) }
    offset.hops.push(Hop { format, add })
  }

  offset
}

fn parse_number(word: Str) -> u32? {
  claim if result is some(number) { number == number_in(word.bytes) }

  if word.strip_prefix("0x") is some(digits) { return u32.of(try digits.parse_digits(16)) }
  u32.of(try word.parse_digits(10))
}
