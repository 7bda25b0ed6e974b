// Checks the sizes that an entry states, against each other and against its data. This is apart
// from reading the entry, since one with wrong sizes still has a name and bytes to judge. A locked
// or unfamiliar entry is never checked, since `zip -0 -P` misstates its sizes on a pipe.

part of zip

pub fn Entry.check_stored_sizes(self) fails Obstacle {
  if not @sizes_agree() or @listed_sizes.unpacked != @data.size { fail :damaged }
}

// The unpacked size is only checked as far as the inflater has got with this entry's data.
pub fn Entry.check_deflated_sizes(self, edit inflater: Inflater) fails Obstacle {
  (stated, found) = (@listed_sizes.unpacked, inflater.output.size)
  if not @sizes_agree() or found > stated or (inflater.has_ended() and found < stated) {
    fail :damaged
  }

  // A tool that goes by the headers looks for the next one where the stream really ends. Finding
  // that takes a pass over a large entry, so it's only done if the tool could meet a stray header.
  if inflater.has_ended() or @precedes_stray_header {
    packed_size = inflater.packed_size() catch _ { fail :damaged }
    if packed_size != @data.size { fail :damaged }
  }
}

// Whether the header and any late sizes say the same as the listing.
fn Entry.sizes_agree(self) -> Bool {
  in_header = @header.metadata.sizes()
  if not @header.has_late_sizes() { return in_header == some(@listed_sizes) }
  if @header.late_length(@listed_sizes, @after_data) is none { return false }

  // The header may still give either size. Writers fill the others with zeros or ones.
  early = in_header else return true
  [0, see_zip64, @listed_sizes.packed].has(early.packed)
    and [0, see_zip64, @listed_sizes.unpacked].has(early.unpacked)
}
