// Draws tables at random, and writes them out in each of the ways that README.md allows.

import codec
import random { Rng }
import ../src/catalog { FileType }
import ../src/signature { Check, Format, Hop, Offset, Signature }

const categories = ["pictures", "music", "programs"]
pub const extensions = ["a", "b", "ab", "a.b", "longer"]
pub const line_ends = ["\n", "\r\n", "\r"]

// How large a drawn table's numbers get, and which bytes its patterns are made of.
pub data Scale { numbers: Int, bytes: List<u8> }

pub fn pick<T: Copy>(edit rng: Rng, choices: [T]) -> T { choices[rng.below(choices.size)] }

pub fn draw_table(edit rng: Rng, scale: Scale) -> List<FileType> {
  List.filled_by(rng.below(5), index => FileType {
    category: pick(edit rng, categories),
    description: "type #{index} and so on",
    extensions: List.filled_by(rng.below(3), _ => copy pick(edit rng, extensions)),
    signatures: List.filled_by(rng.below(4), _ => draw_signature(edit rng, scale)),
  })
}

fn draw_signature(edit rng: Rng, scale: Scale) -> Signature {
  weight = rng.below(scale.numbers)
  Signature {
    weight,
    checks: List.filled_by(1 + rng.below(3), index => draw_check(edit rng, scale, index > 0)),
  }
}

fn draw_check(edit rng: Rng, scale: Scale, may_negate: Bool) -> Check {
  hops = List.filled_by(pick(edit rng, [0, 0, 1, 1, 2, 3]), _ => Hop {
    format: pick(edit rng, Format.all),
    add: draw_number(edit rng, scale),
  })

  is_onward = rng.below(5) == 0
  Check {
    offset: Offset { start: draw_number(edit rng, scale), hops },
    pattern: List.filled_by(1 + rng.below(4), _ => pick(edit rng, scale.bytes)),
    slack: if is_onward { 0 } else { draw_number(edit rng, scale) },
    is_onward,
    is_negated: may_negate and rng.below(2) == 0,
  }
}

fn draw_number(edit rng: Rng, scale: Scale) -> u32 {
  any_size = rng.below(scale.numbers)
  u32(pick(edit rng, [0, 0, any_size, any_size, any_size, scale.numbers - 1]))
}

pub fn write_table(edit rng: Rng, types: [FileType]) -> Text {
  var words = List<Text>()
  for file_type in types {
    words.push("{line_break(edit rng)}type {file_type.category} \"{file_type.description}\"")
    for extension in file_type.extensions {
      words.push(".{if rng.below(2) == 0 { extension } else { extension.upper_ascii() }}")
    }

    for signature in file_type.signatures {
      words.push("{line_break(edit rng)}signature {write_number(edit rng, signature.weight)}")
      for index, check in signature.checks {
        if index > 0 {
          words.push(if rng.below(2) == 0 { "and" } else { "{line_break(edit rng)}and" })
        }

        words.append(check_words(edit rng, check))
      }
    }
  }

  text = words.map(word => word + pick(edit rng, [" ", " ", "\t", "   "])).join("")
  start = pick(edit rng, ["", "\u{feff}"])
  start
    + pick(edit rng, [text[..], text.trim_start()]).trim_end()
    + pick(edit rng, ["", "\n", "\r"])
}

fn line_break(edit rng: Rng) -> Text {
  (first, second) = (pick(edit rng, line_ends), pick(edit rng, line_ends))
  pick(edit rng, [
    first,
    "{first}{second}\t",
    "# and at 0 00{first}",
    "{first}# type a \"b\"{second}  ",
  ])
}

fn check_words(edit rng: Rng, check: Check) -> List<Text> {
  var offset = write_number(edit rng, check.offset.start)
  for hop in check.offset.hops {
    offset = "{hop.format.name}({offset})"
    if hop.add > 0 or rng.below(4) == 0 { offset.add("+{write_number(edit rng, hop.add)}") }
  }

  var words: List<Text> = [if check.is_negated { "not at" } else { "at" }, offset]
  if check.is_onward {
    words.push("onward")
  } else if check.slack > 0 or rng.below(4) == 0 {
    words.push("within {write_number(edit rng, check.slack)}")
  }

  for piece in check.pattern.chunks(1 + rng.below(4)) {
    if piece.utf8() is some(chars)
        and not chars.has('"')
        and not chars.has('\n')
        and not chars.has('\r')
        and rng.below(3) > 0 {
      words.push("\"{chars}\"")
    } else {
      words.push(if rng.below(2) == 0 { codec.hex(piece) } else { codec.hex(piece).upper_ascii() })
    }
  }

  words
}

fn write_number(edit rng: Rng, number: Int) -> Text {
  if rng.below(2) == 0 { "{number}" } else { "0x{number.hex(1)}" }
}

// Draws a file, and then writes over it what some of the table's checks look for, since few would
// be met by chance.
pub fn draw_file(edit rng: Rng, types: [FileType], size: Size, scale: Scale) -> List<u8> {
  var file = List.filled_by(size, _ => pick(edit rng, scale.bytes))
  for signature in types.flat_map(file_type => file_type.signatures) {
    if rng.below(2) == 0 { continue }
    for check in signature.checks {
      if not check.is_negated or rng.below(2) == 0 { plant(edit rng, edit file, check) }
    }
  }

  file
}

fn plant(edit rng: Rng, edit file: List<u8>, check: Check) {
  var at = Int(check.offset.start)
  for hop in check.offset.hops {
    number = rng.below(file.size + 1)
    (low, high) = (u8.wrap(number), u8.wrap(number >> 8))
    stored: List<u8> = match hop.format {
      :byte => [low]
      :le16 => [low, high]
      :be16 => [high, low]
      :le32 => [low, high, 0, 0]
      :be32 => [0, 0, high, low]
    }

    overwrite(edit file, at, stored)
    at = number + hop.add
  }

  // This may be one byte past where the check looks.
  slack = if check.is_onward { rng.below(file.size + 1) } else { Int(check.slack) }
  overwrite(edit file, at + pick(edit rng, [0, slack, slack + 1]), check.pattern)
}

fn overwrite(edit file: List<u8>, at: Int, bytes: [u8]) {
  for index, byte in bytes {
    if at + index < file.size { file[at + index] = byte }
  }
}
