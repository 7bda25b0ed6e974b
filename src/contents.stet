// Looks inside a ZIP file, and the ZIP files in it, for the types that their entries bring in.

must not panic

import ./catalog { FileType }
import ./entry_name { tidied }
import ./evidence { Evidence, evidence_from }
import ./inflate { Inflater }
import ./name { Name, is_named_as }
import ./policy { Policy }
import ./signature { Sample, Signature }
import ./zip { Entry, Obstacle }

const max_entry_limit = 65_536
const max_entries = 20_000

pub data Clue { description: Text, evidence: Evidence }

// `clues` has the strongest one for each category that an entry brings in. `obstacle` is the first
// reason why something couldn't be checked. A file that isn't a ZIP file has neither.
pub data Contents { clues: Map<Text, Clue> = Map(), obstacle: Obstacle? = none }

// Whether this type's rule applies because of what's in the file, or what may be.
pub fn Contents.bring_in(self, file_type: FileType) -> Bool {
  @obstacle is not none or @clues.has(file_type.category)
}

// What has been found so far, and what's left of the limits that all the ZIP files share.
type Search { found: Contents = Contents {}, bytes_left: u32, entries_left: Size = max_entries }

pub fn is_zip(file: [u8]) -> Bool {
  file.starts_with(zip.magic) or file.starts_with(zip.split_magic)
}

// Whether this start of a file is too short to show if it's a ZIP file.
pub fn may_become_zip(start: [u8]) -> Bool {
  claim result
    == (start == "" or start == "P" or start == "PK" or start == "PK\u{3}" or start == "PK\u{7}")

  start.size < zip.magic.size
    and (zip.magic.bytes.starts_with(start) or zip.split_magic.bytes.starts_with(start))
}

// What's in a file of any length. For a ZIP file that fits, that's whatever the search finds.
pub spec fn contents_of(policy: Policy, file: [u8]) -> Contents {
  if not (file.starts_with("PK\u{3}\u{4}") or file.starts_with("PK\u{7}\u{8}")) {
    return Contents {}
  }

  if file.size > policy.look_limit { return Contents { obstacle: :too_large } }
  search_in(policy, file)
}

// Of a ZIP file, this needs all of it, or more than the look limit.
pub fn look_inside(policy: Policy, file: [u8]) -> Contents {
  claim identical(result, contents_of(policy, file))

  if is_zip(file) { search_in(policy, file) } else { Contents {} }
}

fn search_in(policy: Policy, file: [u8]) -> Contents {
  claim never panics
  claim terminates

  bytes_left = u32.of(policy.look_limit - file.size) else return Contents { obstacle: :too_large }
  var search = Search { bytes_left }

  // The three levels are written out, since a C caller has to leave 1 MiB of stack for any
  // recursion.
  search.open(policy, file, (first, inner) => {
    first.open(policy, inner, (second, innermost) => {
      second.open(policy, innermost, (third, _) => third.found.add_obstacle(:too_large))
    })
  })

  search.found
}

// An entry that can't be checked doesn't stop the search, so the parent hears about the others.
fn Search.open(edit self, policy: Policy, file: [u8], open_inner: fn(edit Search, [u8])) {
  places = zip.places(file, @entries_left) catch obstacle { return @found.add_obstacle(obstacle) }
  @entries_left -= places.size
  for place in places {
    @check(policy, zip.entry_at(file, place), open_inner) catch obstacle {
      @found.add_obstacle(obstacle)
    }
  }
}

fn Search.check(edit self, policy: Policy, entry: Entry, open_inner: fn(edit Search, [u8]))
    fails Obstacle {
  @found.add_name(policy, tidied(entry.name, entry.is_from_dos))
  if entry.unicode_name is some(name) { @found.add_name(policy, tidied(name, is_from_dos: false)) }

  match entry.packing {
    :encrypted => fail :locked
    :other => fail :unfamiliar
    :deflated => @check_bytes(policy, @unpack(policy, entry), open_inner)
    :stored => {
      entry.check_stored_sizes() catch obstacle { @found.add_obstacle(obstacle) }
      @check_bytes(policy, entry.data, open_inner)

      // Nothing in stored data shows where it ends, so a tool may read on into the padding. An
      // inner ZIP file's padding is skipped, since opening that file again would count its length
      // and entries twice, and could make a sound download too large. A tool only reads on if some
      // stated size tells it to, and the file has then been called damaged.
      if entry.padded.size > entry.data.size and not is_zip(entry.data) {
        @check_bytes(policy, entry.padded, open_inner)
      }
    }
  }
}

fn Search.check_bytes(edit self, policy: Policy, bytes: [u8], open_inner: fn(edit Search, [u8]))
    fails Obstacle {
  if not is_zip(bytes) {
    return @found.add_sample(policy, Sample.new(bytes, entry_limit(policy), has_ended: true))
  }

  @spend(bytes.size)
  @found.add_sample(policy, Sample { bytes, is_whole: true })
  open_inner(edit self, bytes)
}

// How much of an entry is looked at, unless it's a ZIP file.
fn entry_limit(policy: Policy) -> u32 { min(policy.look_limit, max_entry_limit) }

// Returns all of an entry, or more than its limit, to show that it doesn't end there.
fn Search.unpack(edit self, policy: Policy, entry: Entry) -> List<u8> fails Obstacle {
  var inflater = Inflater.new(entry.data)
  inflater.fill(Int(entry_limit(policy)) + 1) catch _ { fail :damaged }
  if is_zip(inflater.output) {
    inflater.fill(Int(@bytes_left) + 1) catch _ {
      @spend(inflater.output.size)
      fail :damaged
    }
  }

  entry.check_deflated_sizes(edit inflater) catch obstacle { @found.add_obstacle(obstacle) }
  inflater.output
}

// A ZIP file that's damaged or too large uses up the limit too, or thousands of them could each be
// unpacked that far.
fn Search.spend(edit self, size: Size) fails Obstacle {
  left = u32.of(@bytes_left - size)
  @bytes_left = left else 0
  if left is none { fail :too_large }
}

fn Contents.add_obstacle(edit self, obstacle: Obstacle) { @obstacle = @obstacle else obstacle }

fn Contents.add_name(edit self, policy: Policy, claimed: [u8]) {
  claim @has_gained(old self, policy.types, file_type => is_named_as(claimed, file_type))

  name = Name.new(claimed, policy.types)
  for index, file_type in policy.types {
    invariant @has_gained(old self, policy.types[..index], seen => is_named_as(claimed, seen))

    if name.extension_for(file_type) is some(extension) { @add(file_type, :named(extension)) }
  }
}

fn Contents.add_sample(edit self, policy: Policy, sample: Sample) {
  claim @has_gained(old self, policy.types, file_type => may_match(sample, file_type.signatures))

  for file_type in policy.types {
    spec before = self
    for tested, signature in file_type.signatures {
      invariant @has_gained(
        before,
        [file_type],
        _ => may_match(sample, file_type.signatures[..tested]),
      )

      if evidence_from(signature, sample) is some(evidence) { @add(file_type, evidence) }
    }
  }
}

// Whether it has just the categories that it had before, and those of the types that apply.
spec fn Contents.has_gained(
  self,
  before: Contents,
  types: [FileType],
  applies: fn(FileType) -> Bool,
) -> Bool {
  @obstacle == before.obstacle and every category: Text {
    @clues.has(category)
      == (before.clues.has(category)
        or any file_type in types { file_type.category == category and applies(file_type) })
  }
}

spec fn may_match(sample: Sample, signatures: [Signature]) -> Bool {
  any signature in signatures { signature.is_open(sample) or signature.matches(sample.bytes) }
}

fn Contents.add(edit self, file_type: FileType, take evidence: Evidence) {
  if @clues.get(file_type.category) is some(clue)
      and not evidence.outweighs(clue.evidence, :entry) {
    return
  }

  @clues[file_type.category] = Clue { description: file_type.description, evidence }
}
