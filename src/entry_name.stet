// Tidies the name of a ZIP file's entry, as the tools that unpack it do.

must not panic

const digits = ascii_set("0123456789")
const slashes = ascii_set(`/\`)

// A tool may take only some of these steps. But none of them takes an extension away, so this has
// any that such a tool could leave.
pub fn tidied(name: [u8], is_from_dos: Bool) -> List<u8> {
  var kept =
    name[..name.find_or_end(0)].map(byte => if is_from_dos { from_dos(byte) } else { byte })
  kept.retain(byte => byte is not 1..=31 | 127 | 255)
  without_dot_parts(without_version(without_dot_parts(kept)))
}

// `unzip` converts such a name from code page 850. These are the bytes that it then drops, or that
// may become part of an extension.
table from_dos(byte: u8) -> u8 {
  152                                    => 255
  213                                    => 'i'
  220                                    => '_'
  193 or 194 or 196 or 202 or 203 or 205 => '-'
  187 or 188 or 191 or 192 or 195 or 197 or 200 or 201 or 206 or 217 or 218 => '+'
  else                                   => byte
}

// VMS numbers a file's versions, as in `run.bat;1`.
fn without_version(name: [u8]) -> [u8] { name.trim_end_chars(digits).strip_suffix(";") else name }

// Removes each final `/.` or `/..`, along with any more slashes before it.
fn without_dot_parts(name: [u8]) -> [u8] {
  var rest = name
  loop {
    decreases rest.size

    folder = rest.strip_suffix("..") else rest.strip_suffix(".") else return rest
    stem = folder.trim_end_chars(slashes)
    if stem.size == folder.size { return rest }
    rest = stem
  }
}
