// Says why a type's rule applies, and which of two reasons is the better one to give the parent.
// That choice only affects the words, and never the decision.

must not panic

import ./signature { Sample, Signature }

// A match has its signature's weight, and a name has its extension. A type is `possible` if one of
// its signatures needs more of the file than the sample has.
pub type Evidence = matched(Int) | possible | named(Text)

// What the evidence is about.
pub type Subject = download | entry

pub fn evidence_from(signature: Signature, sample: Sample) -> Evidence? {
  match signature.test(sample) {
    :yes => :matched(signature.weight)
    :needs(_) => :possible
    :no => none
  }
}

// A match always comes first, but the other two go in opposite orders. A download's possible type
// comes before its name, since blaming the name would suggest that renaming it is enough. An entry
// can't be renamed, and its name is a sure fact that the parent can't see, so that comes first.
pub table Evidence.outweighs(self, other: Evidence, subject: Subject) -> Bool {
  :matched(a) | :matched(b) | _         => a > b
  :matched(_) | _           | _         => true
  :possible   | :named(_)   | :download => true
  :named(_)   | :possible   | :entry    => true
  _           | _           | _         => false
}
