// How specific a description is about one place. Only the part of it that's borne out counts.
import ./candidates { Candidate }
import ./instruments { Instrument, MemberId }

pub data Specificity {
  needed_found: Int,
  spelled: Int,  // the characters that the folder line and those members' patterns spell out
  optional_found: Int,
  missing: Int,
}

// The fields are compared in order. Optional members come before missing ones, so that a run which
// kept them is still recognized after it has lost a needed one.
pub fn Specificity.exceeds(self, other: Specificity) -> Bool {
  (@needed_found, @spelled, @optional_found, other.missing)
    > (other.needed_found, other.spelled, other.optional_found, @missing)
}

// Any two claims can be ranked, and never in a circle, so there's always a most specific one.
pub proof fn ranks_consistently(a: Specificity, b: Specificity, c: Specificity) {
  claim a == b or a.exceeds(b) != b.exceeds(a)
  claim not a.exceeds(a)
  claim if a.exceeds(b) and b.exceeds(c) { a.exceeds(c) }
}

// Long names and optional members never make up for finding fewer of the needed members.
pub proof fn needed_members_come_first(a: Specificity, b: Specificity) {
  claim if a.needed_found > b.needed_found { a.exceeds(b) and not b.exceeds(a) }
}

pub fn of(candidate: Candidate, instrument: Instrument) -> Specificity {
  // For each member that was found, the most that any of its matching patterns spells out.
  var best = Map<MemberId, Int>()
  for found in candidate.matches {
    edit spelled = best.get_or_insert(found.member, found.spelled)
    spelled = max(spelled, found.spelled)
  }

  needed = best.filter_map((member, spelled) => {
    if instrument.members[member].role.is_needed { some(spelled) } else { none }
  })

  Specificity {
    needed_found: needed.size,
    spelled: candidate.folder_spelled + needed.sum(),
    optional_found: best.size - needed.size,
    missing: instrument.members.count(member => member.role.is_needed) - needed.size,
  }
}
