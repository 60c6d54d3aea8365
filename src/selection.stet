// Chooses the entries of a catalog, and puts them in the order that gettext searches.

import ./advice { Advice, left_out }
import ./entry { Entry }
import ./header { Conventions }
import ./po { Draft }
import ./review

pub data Selection { entries: List<Entry>, advice: List<Advice> }

pub spec fn is_from_a_good_draft(entry: Entry, drafts: [Draft], conventions: Conventions) -> Bool {
  any draft in drafts {
    review.is_good(draft, conventions) and entry == draft.entry()
  }
}

// Whether a draft is good, and no good one before it has the same key.
pub spec fn is_first_good(drafts: [Draft], at: Int, conventions: Conventions) -> Bool {
  0 <= at < drafts.size and review.is_good(drafts[at], conventions) and every before in 0..at {
    not review.is_good(drafts[before], conventions)
      or drafts[before].entry().key() != drafts[at].entry().key()
  }
}

pub spec fn has_each_first_good(
  entries: [Entry],
  drafts: [Draft],
  conventions: Conventions,
) -> Bool {
  every at, draft in drafts {
    if is_first_good(drafts, at, conventions) { entries.has(draft.entry()) }
  }
}

// A draft that isn't good, such as the header, makes no difference to which ones are kept.
pub proof fn bad_draft_costs_nothing(
  entries: [Entry],
  drafts: [Draft],
  bad: Int,
  conventions: Conventions,
) {
  require 0 <= bad < drafts.size, not review.is_good(drafts[bad], conventions)
  require has_each_first_good(entries, drafts.without(bad), conventions)

  claim has_each_first_good(entries, drafts, conventions)
}

// A draft's fate doesn't depend on any other's faults. If it's accepted, it's kept, unless another
// translation of its message was. If it's left out, there's advice that says so.
pub spec fn is_accounted_for(
  draft: Draft,
  conventions: Conventions,
  entries: [Entry],
  advice: [Advice],
) -> Bool {
  match review.verdict(draft, conventions) {
    :accepted(_) => entries.has(draft.entry())
      or ((any entry in entries { entry.key() == draft.entry().key() })
        and any item in advice { item.line == draft.line and item.problem is :duplicate(_) })
    :refused(reason) => advice.has(reason)
    :untranslated => true
  }
}

pub fn select(drafts: [Draft], conventions: Conventions) -> Selection {
  claim every entry in result.entries { is_from_a_good_draft(entry, drafts, conventions) }
  claim has_each_first_good(result.entries, drafts, conventions)
  claim every draft in drafts {
    is_accounted_for(draft, conventions, result.entries, result.advice)
  }

  claim every at in 1..result.entries.size {
    result.entries[at - 1].key() < result.entries[at].key()
  }

  var selection = choose(drafts, conventions)
  selection.entries.sort_by(entry => entry.key())
  selection
}

// Of the accepted entries that have the same key, the first is kept.
fn choose(drafts: [Draft], conventions: Conventions) -> Selection {
  claim every entry in result.entries { is_from_a_good_draft(entry, drafts, conventions) }
  claim has_each_first_good(result.entries, drafts, conventions)
  claim every draft in drafts {
    is_accounted_for(draft, conventions, result.entries, result.advice)
  }

  claim result.entries.all_distinct(entry => entry.key())

  var entries = List<Entry>(), advice = List<Advice>(), kept_lines = Map<List<u8>, Size>()
  for at, draft in drafts {
    invariant every entry in entries { kept_lines.has(entry.key()) }
    invariant every key, _ in kept_lines {
      any entry in entries { entry.key() == key }
    }

    invariant every entry in entries { is_from_a_good_draft(entry, drafts[..at], conventions) }
    invariant every done in 0..at {
      if is_first_good(drafts, done, conventions) { entries.has(drafts[done].entry()) }
    }

    match review.verdict(draft, conventions) {
      :untranslated => {}
      :refused(reason) => advice.push(reason)
      :accepted(warnings) => {
        entry = draft.entry()
        key = entry.key()
        if kept_lines.get(key) is some(line) {
          advice.push(left_out(draft.line, :duplicate(line)))
        } else {
          kept_lines[key] = draft.line
          entries.push(entry)
          advice.extend(warnings)
        }
      }
    }
  }

  Selection { entries, advice }
}
