// What excluding a recording means. Each later stage is given just the list that it needs from a
// Roster, so none of them looks at the mark.
import ./history { History }
import ./recording { Recording }

// How much of a recording's description counts.
pub type Role =
  // It isn't excluded, so it's split, counted and linked.
  | included
  // It's excluded, but that doesn't hide what was tuned on. All of its ties count.
  | excluded_tuned
  // Only its takes count, since a crop of it is still cut from those.
  | excluded_unused

// `tuned` has the names that were given with --tuned.
pub fn role_of(own: Recording, earlier: History, tuned: [Text]) -> Role {
  if not own.is_excluded { return :included }
  is_tuned = earlier.tuning.has(own.name) or tuned.has(own.name)
  if is_tuned { :excluded_tuned } else { :excluded_unused }
}

// The recordings by role. Each list is in order of name.
pub data Roster {
  // All but the unused. Their descriptions count in full, so they're checked for mistakes.
  to_check: List<Recording>,
  excluded_tuned: List<Recording>,
  excluded_unused: List<Recording>,
  // The name of every excluded recording, for the report.
  excluded_names: List<Text>,
}

// The recordings to split. They're taken out once the checks are over, which saves copying them.
pub fn Roster.into_included(take self) -> List<Recording> {
  claim result == included_of(old @to_check)

  var included = take @to_check
  included.retain(own => not own.is_excluded)
  included
}

pub spec fn included_of(described: [Recording]) -> [Recording] {
  described.filter(own => not own.is_excluded)
}

pub spec fn excluded_of(described: [Recording]) -> [Recording] {
  described.filter(own => own.is_excluded)
}

pub spec fn unused_of(described: [Recording], earlier: History, tuned: [Text]) -> [Recording] {
  opaque
  described.filter(own => role_of(own, earlier, tuned) == :excluded_unused)
}

pub spec fn to_check_of(described: [Recording], earlier: History, tuned: [Text]) -> [Recording] {
  opaque
  described.filter(own => role_of(own, earlier, tuned) != :excluded_unused)
}

// `described` is every recording, as it was read.
pub fn sort_out(take described: List<Recording>, earlier: History, tuned: [Text]) -> Roster {
  claim included_of(result.to_check) == included_of(old described)
  claim result.excluded_names == excluded_of(old described).map(own => own.name)
  claim result.excluded_unused == unused_of(old described, earlier, tuned)
  claim result.to_check == to_check_of(old described, earlier, tuned)
  claim every own in result.to_check { (old described).has(own) }

  // No recording that was tuned on is left out, and no other is taken for one.
  claim every own in old described {
    if earlier.tuning.has(own.name) or tuned.has(own.name) {
      result.to_check.has(own) and if own.is_excluded { result.excluded_tuned.has(own) }
    }
  }

  claim every own in result.excluded_tuned { earlier.tuning.has(own.name) or tuned.has(own.name) }

  proof checks_all_included(described, earlier, tuned)
  excluded_names = described.filter(own => own.is_excluded).map(own => own.name)
  excluded_tuned = described.filter(own => role_of(own, earlier, tuned) == :excluded_tuned)
  excluded_unused = described.filter(own => role_of(own, earlier, tuned) == :excluded_unused)
  described.retain(own => role_of(own, earlier, tuned) != :excluded_unused)
  Roster { to_check: described, excluded_tuned, excluded_unused, excluded_names }
}

proof fn checks_all_included(described: [Recording], earlier: History, tuned: [Text]) {
  claim included_of(to_check_of(described, earlier, tuned)) == included_of(described)

  if described.size > 0 {
    checks_all_included(described[..described.size - 1], earlier, tuned)
  }
}
