// A catalog has one translation for each context and message, but a file may have several entries,
// whose originals differ. A program may use any of them, so the translation has to be safe for all.

import ./advice { Problem }
import ./form { Form }
import ./good_entry
import ./header { Conventions }
import ./originals
import ./po { Draft }
import ./review
import ./rivals { Rivals }

// Whether `other` has a say in which translation of the draft's message is kept.
pub spec fn is_rival(other: Draft, draft: Draft, conventions: Conventions) -> Bool {
  good_entry.is_good(other, conventions) and other.key() == draft.key()
}

// Whether a draft's translation may be the one that's kept.
pub spec fn is_eligible(draft: Draft, drafts: [Draft], conventions: Conventions) -> Bool {
  opaque

  claim if result { good_entry.is_good(draft, conventions) }

  good_entry.is_good(draft, conventions) and every other in drafts {
    if is_rival(other, draft, conventions) { good_entry.is_safe_for(draft, other, conventions) }
  }
}

// Whether a draft is eligible, and no eligible one before it has the same key.
pub spec fn is_first_eligible(drafts: [Draft], at: Int, conventions: Conventions) -> Bool {
  0 <= at < drafts.size and is_eligible(drafts[at], drafts, conventions) and every before in 0..at {
    not is_eligible(drafts[before], drafts, conventions) or drafts[before].key() != drafts[at].key()
  }
}

pub spec fn clashes_on(
  line: Size,
  draft: Draft,
  drafts: [Draft],
  conventions: Conventions,
) -> Bool {
  opaque

  claim if result { not is_eligible(draft, drafts, conventions) }

  any other in drafts {
    other.line == line
      and is_rival(other, draft, conventions)
      and not good_entry.is_safe_for(draft, other, conventions)
  }
}

// Whether this is a true reason to leave out the good draft at a position, or none if it's kept.
pub spec fn is_ruling(
  reason: Problem?,
  drafts: [Draft],
  at: Int,
  conventions: Conventions,
) -> Bool {
  opaque

  0 <= at < drafts.size and match reason {
    none => is_first_eligible(drafts, at, conventions)
    some(:clash(line)) => clashes_on(line, drafts[at], drafts, conventions)
    some(:duplicate(line)) => any kept in 0..at {
      is_first_eligible(drafts, kept, conventions)
        and drafts[kept].key() == drafts[at].key()
        and drafts[kept].line == line
    }
    some(_) => false
  }
}

// A draft that isn't good, such as the header, makes no difference to the others.
pub proof fn bad_draft_has_no_say(drafts: [Draft], bad: Int, conventions: Conventions) {
  require 0 <= bad < drafts.size, not good_entry.is_good(drafts[bad], conventions)

  claim every draft in drafts {
    is_eligible(draft, drafts.without(bad), conventions) == is_eligible(draft, drafts, conventions)
  }

  claim every draft in drafts {
    every line: Size {
      if clashes_on(line, draft, drafts.without(bad), conventions) {
        clashes_on(line, draft, drafts, conventions)
      }
    }
  }
}

// Returns the position of each good draft that has to be left out, with the reason.
pub fn losers(drafts: [Draft], conventions: Conventions) -> Map<Size, Problem> {
  claim every at, draft in drafts {
    if good_entry.is_good(draft, conventions) { is_ruling(result.get(at), drafts, at, conventions) }
  }

  groups = groups_of(drafts)
  var found = Map<Size, Problem>()
  for key, group in groups {
    invariant every at, draft in drafts {
      if _rest.has(draft.key()) {
        not found.has(at)
      } else {
        not good_entry.is_good(draft, conventions)
          or is_ruling(found.get(at), drafts, at, conventions)
      }
    }

    prove every at, draft in drafts { group.has(at) == (draft.key() == key) }
    if group.size == 1 {
      prove if good_entry.is_good(drafts[group[0]], conventions) {
        is_first_eligible(drafts, group[0], conventions)
      } by {
        good_entry.is_safe_for_itself(drafts[group[0]], conventions)
      }

      continue
    }

    good = group.filter(
      at => drafts.get(at) is some(draft) and review.verdict(draft, conventions) is :accepted(_)
    )
    prove are_all_rivals(good, drafts, conventions)
    prove every at, draft in drafts {
      good.has(at) == (draft.key() == key and good_entry.is_good(draft, conventions))
    }

    spec before = found
    add_losers(edit found, drafts, good, conventions)
    prove every at, draft in drafts { draft.key() == key or found.get(at) == before.get(at) }
    prove every at, draft in drafts {
      if draft.key() == key and good_entry.is_good(draft, conventions) {
        is_ruling(found.get(at), drafts, at, conventions)
      }
    }
  }

  found
}

spec fn are_rising(positions: [Size]) -> Bool {
  every later in 0..positions.size {
    every earlier in 0..later { positions[earlier] < positions[later] }
  }
}

// Returns the positions of the drafts that have each key.
fn groups_of(drafts: [Draft]) -> Map<List<u8>, List<Size>> {
  claim every at, draft in drafts { result.get(draft.key()) is some(group) and group.has(at) }
  claim every key, group in result {
    are_rising(group) and every at in group { at < drafts.size and drafts[at].key() == key }
  }

  var groups = Map<List<u8>, List<Size>>()
  for at, draft in drafts {
    invariant every done in 0..at {
      groups.get(drafts[done].key()) is some(group) and group.has(done)
    }

    invariant every key, group in groups {
      are_rising(group) and every done in group { done < at and drafts[done].key() == key }
    }

    groups.get_or_insert(draft.key(), []).push(at)
  }

  groups
}

// Whether these are the positions of all the good drafts of one message, in order.
spec fn are_all_rivals(good: [Size], drafts: [Draft], conventions: Conventions) -> Bool {
  are_rising(good) and every at in good {
    at < drafts.size
      and good_entry.is_good(drafts[at], conventions)
      and every position, other in drafts {
        good.has(position) == is_rival(other, drafts[at], conventions)
      }
  }
}

fn add_losers(
  edit found: Map<Size, Problem>,
  drafts: [Draft],
  good: [Size],
  conventions: Conventions,
) {
  proved require are_all_rivals(good, drafts, conventions), every at in good { not found.has(at) }

  claim every at in good { is_ruling(found.get(at), drafts, at, conventions) }
  claim every at: Size { good.has(at) or found.get(at) == (old found).get(at) }

  spec before = found
  all = Rivals(drafts, good)
  plurals =
    Rivals(drafts, good.filter(at => drafts.get(at) is some(draft) and draft.plural_id is not none))
  var kept: Size? = none
  for index, at in good {
    invariant every done in 0..index {
      is_ruling(found.get(good[done]), drafts, good[done], conventions)
    }

    invariant every other: Size {
      good[..index].has(other) or found.get(other) == before.get(other)
    }

    invariant if kept is some(first) {
      good[..index].has(first) and is_first_eligible(drafts, first, conventions)
    } else {
      every done in 0..index { not is_eligible(drafts[good[done]], drafts, conventions) }
    }

    if kept is some(first) {
      found[at] = :duplicate(drafts[first].line)
    } else if clash(drafts[at], drafts, all, plurals, conventions) is some(line) {
      found[at] = :clash(line)
    } else {
      kept = at
    }
  }
}

// Returns the line of an entry that the draft isn't safe for. Only a program that has a plural can
// get a form after the first.
fn clash(
  draft: Draft,
  drafts: [Draft],
  all: Rivals,
  plurals: Rivals,
  conventions: Conventions,
) -> Size? {
  proved require good_entry.is_good(draft, conventions), all.are_of(drafts), plurals.are_of(drafts)
  proved require every at, other in drafts {
    all.positions.has(at) == (is_rival(other, draft, conventions) and good_entry.is_compared(other))
      and plurals.positions.has(at) == (all.positions.has(at) and other.plural_id is not none)
  }

  claim if result is some(line) {
    clashes_on(line, draft, drafts, conventions)
  } else {
    is_eligible(draft, drafts, conventions)
  }

  expands_macros = originals.if_compared(draft) is not none
  for index, translation in draft.translations {
    form = Form { text: translation.text, charset: conventions.charset, expands_macros }
    asked = if index == 0 { all } else { plurals }
    proof asked.judge_as_their_drafts(drafts, form)
    if asked.objector(form) is some(number) {
      at = asked.positions[number]
      prove not good_entry.is_safe_for(draft, drafts[at], conventions)
      return drafts[at].line
    }
  }

  none
}
