// What a table's text means. A text and a list of types each come down to a row of facts, and the
// reader is proved to keep that row the same, so it loses, adds and moves nothing. Only proofs use
// this file. It doesn't say which texts are refused.

part of catalog

// A fact is about the latest type, signature or check. A check begins with `at`, or with `negated`
// just before that.
pub spec type Fact =
  | file_type(List<u8>, List<u8>)
  | extension(List<u8>)
  | signature(Int)
  | negated
  | at(Int)
  | hop(List<u8>, Int)
  | onward
  | slack(Int)
  | byte(u8)

// ## What a text says

pub spec fn said_by(text: [u8]) -> List<Fact> {
  opaque

  said_from(if text.starts_with([0xef, 0xbb, 0xbf]) { text[3..] } else { text })
}

// Nothing on a line, such as a comment, reaches past a CR or an LF. The empty line between the two
// bytes of a CRLF says nothing.
spec fn said_from(rest: [u8]) -> List<Fact> {
  decreases rest.size

  end = rest.find_where(byte => byte is '\r' | '\n') else return said_on(rest.trim())
  said_on(rest[..end].trim()) + said_from(rest[end + 1..])
}

// Reads the rest of a line, from the start of a word.
spec fn said_on(rest: [u8]) -> List<Fact> {
  opaque

  decreases rest.size

  if rest.is_empty() or rest[0] == '#' { return [] }
  if rest[0] == '"' {
    return byte_facts(quoted_text(rest)) + said_on(after_quote(rest))
  }

  (word, next) = (first_word(rest), after_word(rest))
  (argument, after) = (first_word(next), after_word(next))
  if word.is_empty() { return [] }
  if word == "type" {
    return [:file_type(argument, quoted_text(after))] + said_on(after_quote(after))
  }

  if word == "signature" { return [:signature(number_in(argument))] + said_on(after) }
  if word == "and" { return said_on(next) }
  if word == "not" { return [:negated] + said_on(next) }
  if word == "at" { return offset_in(argument) + said_on(after) }
  if word == "onward" { return [:onward] + said_on(next) }
  if word == "within" { return slack_facts(number_in(argument)) + said_on(after) }
  if word[0] == '.' { return [:extension(word[1..].lower_ascii())] + said_on(next) }
  byte_facts(codec.hex_decoded(word) else []) + said_on(next)
}

spec fn first_word(rest: [u8]) -> [u8] { rest[..rest.word_end(0)] }

spec fn after_word(rest: [u8]) -> [u8] { rest[rest.word_start(rest.word_end(0))..] }

spec fn quoted_text(rest: [u8]) -> [u8] {
  if rest.is_empty() { [] } else { rest[1..].cut('"').0 }
}

spec fn after_quote(rest: [u8]) -> [u8] {
  if rest.is_empty() { return [] }
  after = rest[1..].cut('"').1 else return []
  after[after.word_start(0)..]
}

spec fn number_in(word: [u8]) -> Int {
  if word.starts_with("0x") { value_of_digits(word[2..], 16) } else { value_of_digits(word, 10) }
}

// Each closing bracket ends a hop, whose format is named before the bracket that it closes.
spec fn offset_in(word: [u8]) -> List<Fact> {
  openings = word.parts('(')
  closings = openings[openings.size - 1].parts(')')
  [:at(number_in(closings[0]))] + range_list(1, closings.size).map(
    depth => hop_in(openings.get(openings.size - 1 - depth) else [], closings.get(depth) else [])
  )
}

spec fn hop_in(name: [u8], after: [u8]) -> Fact {
  :hop(name, if after.is_empty() { 0 } else { number_in(after[1..]) })
}

// ## What a list of types holds

pub spec fn held_by(types: [FileType]) -> List<Fact> { types.flat_map(type_facts) }

spec fn type_facts(file_type: FileType) -> List<Fact> {
  [:file_type(file_type.category.bytes, file_type.description.bytes)]
    + file_type.extensions.map(extension_fact)
    + file_type.signatures.flat_map(signature_facts)
}

spec fn extension_fact(extension: Text) -> Fact { :extension(extension.bytes) }

spec fn signature_facts(signature: Signature) -> List<Fact> {
  [:signature(signature.weight)] + signature.checks.flat_map(check_facts)
}

spec fn check_facts(check: Check) -> List<Fact> {
  negation_facts(check.is_negated)
    + offset_facts(check.offset)
    + onward_facts(check.is_onward)
    + slack_facts(check.slack)
    + byte_facts(check.pattern)
}

spec fn negation_facts(is_negated: Bool) -> List<Fact> {
  if is_negated { [:negated] } else { [] }
}

spec fn offset_facts(offset: Offset) -> List<Fact> {
  [:at(offset.start)] + offset.hops.map(hop_fact)
}

spec fn hop_fact(hop: Hop) -> Fact { :hop(hop.format.name.bytes, hop.add) }

spec fn onward_facts(is_onward: Bool) -> List<Fact> {
  if is_onward { [:onward] } else { [] }
}

spec fn slack_facts(slack: Int) -> List<Fact> {
  if slack == 0 { [] } else { [:slack(slack)] }
}

spec fn byte_facts(bytes: [u8]) -> List<Fact> { bytes.map(byte => Fact.byte(byte)) }

// ## The LF of a CRLF can be skipped

proof fn empty_line_says_nothing(rest: [u8]) {
  claim if rest.starts_with("\n") { said_from(rest) == said_from(rest[1..]) }
}

// ## Adding to the last type or signature adds to the end of the row

proof fn last_type_grew(before: [FileType], after: [FileType], added: [Fact]) {
  spec last = before.size - 1

  require 0 < before.size == after.size, after[..last] == before[..last]
  require type_facts(after[last]) == type_facts(before[last]) + added

  claim held_by(after) == held_by(before) + added
}

proof fn last_signature_grew(before: [Signature], after: [Signature], check: Check) {
  spec last = before.size - 1

  require 0 < before.size == after.size, after[..last] == before[..last]
  require after[last].weight == before[last].weight
  require after[last].checks == before[last].checks + [check]

  claim after.flat_map(signature_facts) == before.flat_map(signature_facts) + check_facts(check)
}
