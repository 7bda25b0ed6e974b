import codec
import gzip
import ./policy { Action, Policy, Rule }

pub fn rule(category: Str, action: Action) -> Rule {
  Rule { category: copy category.bytes, action }
}

// A table whose signatures are easy to write by hand, and to combine in one file.
pub const small_table = """
  type pictures "a picture" .pic
    signature 50 at 0 "P"
  type music "a song" .song
    signature 10 at 1 "S"
    signature 90 at 1 "Song"
  type scripts "a script" .script
    signature 20 at 0 within 3 "$"
  type programs "a program" .run
    signature 5 at 0 within 1 "M" and at byte(2) "X"
  """

// Allows pictures and music, asks about scripts, blocks programs, and looks at 16 bytes.
pub fn small_policy() -> Policy {
  rules = [rule("pictures", :allow), rule("music", :allow), rule("programs", :block)]
  Policy.new(small_table, rules, 16)
}

pub fn hex(digits: Str) -> List<u8> { codec.from_hex(digits) else panic("the test has bad hex") }

// A gzip file is DEFLATE data between a header of 10 bytes and a trailer of 8.
pub fn deflate(bytes: [u8]) -> List<u8> {
  file = gzip.compress(bytes)
  copy file[10..file.size - 8]
}
