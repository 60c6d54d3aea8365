// A catalog has one translation for each context and message, but a file may have several entries,
// whose originals differ. A program may use any of them, so the translation has to be safe for all.

import ./advice { Problem }
import ./header { Conventions }
import ./po { Draft }
import ./review { Originals }

// Whether `other` has a say in which translation of the draft's message is kept.
pub spec fn is_rival(other: Draft, draft: Draft, conventions: Conventions) -> Bool {
  review.is_good(other, conventions) and other.key() == draft.key()
}

// Whether a draft's translation may be the one that's kept.
pub spec fn is_eligible(draft: Draft, drafts: [Draft], conventions: Conventions) -> Bool {
  review.is_good(draft, conventions) and every other in drafts {
    if is_rival(other, draft, conventions) { review.is_safe_for(draft, other, conventions) }
  }
}

// Whether a draft is eligible, and no eligible one before it has the same key.
pub spec fn is_first_eligible(drafts: [Draft], at: Int, conventions: Conventions) -> Bool {
  0 <= at < drafts.size and is_eligible(drafts[at], drafts, conventions) and every before in 0..at {
    not is_eligible(drafts[before], drafts, conventions) or drafts[before].key() != drafts[at].key()
  }
}

pub spec fn clashes_on(
  line: Size,
  draft: Draft,
  drafts: [Draft],
  conventions: Conventions,
) -> Bool {
  any other in drafts {
    other.line == line
      and is_rival(other, draft, conventions)
      and not review.is_safe_for(draft, other, conventions)
  }
}

// Whether this is a true reason to leave out the good draft at a position, or none if it's kept.
pub spec fn is_ruling(
  reason: Problem?,
  drafts: [Draft],
  at: Int,
  conventions: Conventions,
) -> Bool {
  0 <= at < drafts.size and match reason {
    none => is_first_eligible(drafts, at, conventions)
    some(:clash(line)) => clashes_on(line, drafts[at], drafts, conventions)
    some(:duplicate(line)) => any kept in 0..at {
      is_first_eligible(drafts, kept, conventions)
        and drafts[kept].key() == drafts[at].key()
        and drafts[kept].line == line
    }
    some(_) => false
  }
}

// Returns the position of each good draft that has to be left out, with the reason.
pub fn losers(drafts: [Draft], conventions: Conventions) -> Map<Size, Problem> {
  claim every at, draft in drafts {
    if review.is_good(draft, conventions) { is_ruling(result.get(at), drafts, at, conventions) }
  }

  var groups = Map<List<u8>, List<Size>>()
  for at, draft in drafts { groups.get_or_insert(draft.key(), []).push(at) }

  var found = Map<Size, Problem>()
  for _, group in groups {
    if group.size == 1 { continue }

    good = group.filter(at => review.verdict(drafts[at], conventions) is :accepted(_))
    all = Rivals(drafts, good)
    plurals = Rivals(drafts, good.filter(at => drafts[at].plural_id is not none))
    var kept_line: Size? = none
    for at in good {
      if kept_line is some(line) {
        found[at] = :duplicate(line)
      } else if clash(drafts[at], all, plurals, conventions) is some(line) {
        found[at] = :clash(line)
      } else {
        kept_line = drafts[at].line
      }
    }
  }

  found
}

// Only a program that has a plural can get a form after the first.
fn clash(draft: Draft, all: Rivals, plurals: Rivals, conventions: Conventions) -> Size? {
  expands_macros = review.originals_of(draft) is not none
  for at, form in draft.translations {
    rivals = if at == 0 { all } else { plurals }
    if rivals.objection(form.text, expands_macros, conventions) is some(line) { return line }
  }

  none
}

// The entries of one message that are compared. A file may have thousands, so they're paired off as
// in a knockout tournament, and a form is checked against all of them at once.
type Rivals {
  lines: List<Size>,
  // Each entry's originals. Then come what nodes 0 and 1 both allow, what 2 and 3 do, and so on.
  nodes: List<Originals>,
}

fn Rivals.new(drafts: [Draft], positions: [Size]) -> Rivals {
  var lines = List<Size>(), nodes = List<Originals>()
  for at in positions {
    nodes.push(review.originals_of(drafts[at]) else continue)
    lines.push(drafts[at].line)
  }

  for pair in 0..lines.size - 1 { nodes.push(nodes[2 * pair].shared_with(nodes[2 * pair + 1])) }
  Rivals { lines, nodes }
}

// Returns the line of an entry that the form isn't safe for.
fn Rivals.objection(self, form: [u8], expands_macros: Bool, conventions: Conventions) -> Size? {
  if (try @nodes.last()).allow(form, expands_macros, conventions) { return none }

  var at = @nodes.size - 1
  while at >= @lines.size {
    first = 2 * (at - @lines.size)
    at = if @nodes[first].allow(form, expands_macros, conventions) { first + 1 } else { first }
  }

  @lines[at]
}
