// Weighs the types that a file may have, and decides what's to be done with it.

must not panic

import ./catalog { FileType }
import ./name { Name }
import ./policy { Action, Policy }
import ./signature { Sample }

// Why a type's rule applies to a file. A type is `possible` if one of its signatures needs more of
// the file than the sample has.
pub type Evidence = matched(Int) | possible | named

pub data Finding { file_type: read FileType, action: Action, evidence: Evidence }

// `likeliest` is the heaviest match, and `cause` is the finding whose rule was applied. There's no
// cause if the parent is asked only because nothing matched.
pub data Verdict { action: Action, likeliest: Finding?, cause: Finding? }

// Returns how long the sample has to be before any open signature can be answered, or none if they
// all have been.
pub fn size_needed(policy: Policy, sample: Sample) -> Int? {
  var needed: Int? = none
  for file_type in policy.types {
    for signature in file_type.signatures {
      if signature.test(sample) is :needs(size) { needed = min(size, needed else size) }
    }
  }

  needed
}

// Applies the strictest rule of all the types that the file has, may have or is named as.
pub fn judge(policy: Policy, name: Name, sample: Sample) -> Verdict {
  var likeliest: Finding? = none, strictest: Finding? = none
  for file_type in policy.types {
    evidence = evidence_for(file_type, name, sample) else continue
    finding = Finding { file_type, action: policy.action_for(file_type), evidence }
    if evidence is :matched(_) and finding.is_likelier_than(likeliest) { likeliest = finding }
    if finding.overrules(strictest) { strictest = finding }
  }

  // Only a match can let a file pass.
  if strictest is some(cause) and (likeliest is not none or cause.action is not :allow) {
    return Verdict { action: cause.action, likeliest, cause }
  }

  Verdict { action: :ask, likeliest: none, cause: none }
}

// Returns the strongest evidence that the file has this type.
fn evidence_for(file_type: FileType, name: Name, sample: Sample) -> Evidence? {
  var strongest: Evidence? = if name.suggests(file_type) { :named } else { none }
  for signature in file_type.signatures {
    evidence: Evidence = match signature.test(sample) {
      :yes => :matched(signature.weight)
      :needs(_) => :possible
      :no => continue
    }

    if strongest is some(other) and not evidence.outweighs(other) { continue }
    strongest = evidence
  }

  strongest
}

table Evidence.outweighs(self, other: Evidence) -> Bool {
  :matched(a) | :matched(b) => a > b
  :matched(_) | _           => true
  :possible   | :named      => true
  _           | _           => false
}

fn Finding.is_likelier_than(self, best: Finding?) -> Bool {
  other = best else return true
  @evidence.outweighs(other.evidence)
}

// Weights only choose among types whose rules are equally strict.
fn Finding.overrules(self, best: Finding?) -> Bool {
  other = best else return true
  if @action != other.action { return @action.strictness > other.action.strictness }
  @evidence.outweighs(other.evidence)
}
