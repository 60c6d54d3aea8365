// Chooses the entries of a catalog, and puts them in the order that gettext searches.

import ./advice { Advice, left_out }
import ./duplicates { clashes_on, is_eligible, is_first_eligible }
import ./entry { Entry }
import ./header { Conventions }
import ./po { Draft }
import ./review

// A catalog has a table for the entries with macros, and one for the others.
pub data Selection { plain: List<Entry>, with_macros: List<Entry>, advice: List<Advice> }

pub spec fn Selection.entries(self) -> [Entry] { @plain + @with_macros }

pub spec fn is_from_an_eligible_draft(
  entry: Entry,
  drafts: [Draft],
  conventions: Conventions,
) -> Bool {
  any draft in drafts {
    is_eligible(draft, drafts, conventions) and entry == draft.entry()
  }
}

// Whether the entries are from eligible drafts that all have macros, or that all have none.
pub spec fn are_of_one_kind(
  entries: [Entry],
  has_macros: Bool,
  drafts: [Draft],
  conventions: Conventions,
) -> Bool {
  every entry in entries {
    any draft in drafts {
      is_eligible(draft, drafts, conventions)
        and entry == draft.entry()
        and review.has_macros(draft) == has_macros
    }
  }
}

pub spec fn are_sorted(entries: [Entry]) -> Bool {
  every at in 1..entries.size { entries[at - 1].key() < entries[at].key() }
}

pub spec fn has_each_first_eligible(
  entries: [Entry],
  drafts: [Draft],
  conventions: Conventions,
) -> Bool {
  every at, draft in drafts {
    if is_first_eligible(drafts, at, conventions) { entries.has(draft.entry()) }
  }
}

// A draft that isn't good, such as the header, makes no difference to which ones are kept.
pub proof fn bad_draft_costs_nothing(
  entries: [Entry],
  drafts: [Draft],
  bad: Int,
  conventions: Conventions,
) {
  require 0 <= bad < drafts.size, not review.is_good(drafts[bad], conventions)
  require has_each_first_eligible(entries, drafts.without(bad), conventions)

  claim has_each_first_eligible(entries, drafts, conventions)
}

// A draft's fate doesn't depend on any other's faults. If it's accepted, it's kept, unless another
// translation of its message was, or it clashes with one. If it's left out, there's advice that
// says so.
pub spec fn is_accounted_for(
  draft: Draft,
  drafts: [Draft],
  conventions: Conventions,
  entries: [Entry],
  advice: [Advice],
) -> Bool {
  match review.verdict(draft, conventions) {
    :accepted(_) => entries.has(draft.entry())
      or ((any entry in entries { entry.key() == draft.key() })
        and any item in advice { item.line == draft.line and item.problem is :duplicate(_) })
      or any item in advice {
        item.line == draft.line
          and item.problem is :clash(line)
          and clashes_on(line, draft, drafts, conventions)
      }
    :refused(reason) => advice.has(reason)
    :untranslated => true
  }
}

pub fn select(drafts: [Draft], conventions: Conventions) -> Selection {
  claim are_of_one_kind(result.plain, false, drafts, conventions)
  claim are_of_one_kind(result.with_macros, true, drafts, conventions)
  claim has_each_first_eligible(result.entries(), drafts, conventions)
  claim every draft in drafts {
    is_accounted_for(draft, drafts, conventions, result.entries(), result.advice)
  }

  claim result.entries().all_distinct(entry => entry.key())
  claim are_sorted(result.plain) and are_sorted(result.with_macros)

  var selection = choose(drafts, conventions)
  selection.plain.sort_by(entry => entry.key())
  selection.with_macros.sort_by(entry => entry.key())
  selection
}

// Of the eligible entries that have the same key, the first is kept.
fn choose(drafts: [Draft], conventions: Conventions) -> Selection {
  claim are_of_one_kind(result.plain, false, drafts, conventions)
  claim are_of_one_kind(result.with_macros, true, drafts, conventions)
  claim has_each_first_eligible(result.entries(), drafts, conventions)
  claim every draft in drafts {
    is_accounted_for(draft, drafts, conventions, result.entries(), result.advice)
  }

  claim result.entries().all_distinct(entry => entry.key())

  losers = duplicates.losers(drafts, conventions)
  var plain = List<Entry>(), with_macros = List<Entry>(), advice = List<Advice>()
  spec var kept = plain + with_macros
  for at, draft in drafts {
    invariant kept == plain + with_macros and kept.all_distinct(entry => entry.key())
    invariant every entry in kept {
      any done in 0..at {
        is_first_eligible(drafts, done, conventions) and entry == drafts[done].entry()
      }
    }

    invariant are_of_one_kind(plain, false, drafts, conventions)
    invariant are_of_one_kind(with_macros, true, drafts, conventions)
    invariant every done in 0..at {
      is_accounted_for(drafts[done], drafts, conventions, kept, advice)
    }

    invariant every done in 0..at {
      if is_first_eligible(drafts, done, conventions) { kept.has(drafts[done].entry()) }
    }

    match review.verdict(draft, conventions) {
      :untranslated => {}
      :refused(reason) => advice.push(reason)
      :accepted(accepted) => if losers.get(at) is some(problem) {
        advice.push(left_out(draft.line, problem))
      } else {
        entry = draft.entry()
        if accepted.has_macros { with_macros.push(entry) } else { plain.push(entry) }
        spec added = if accepted.has_macros { kept.size } else { plain.size - 1 }
        proof insertion_keeps_the_rest(kept, plain + with_macros, added, draft.entry())
        spec kept = plain + with_macros
        advice.extend(accepted.warnings)
      }
    }
  }

  Selection { plain, with_macros, advice }
}

proof fn insertion_keeps_the_rest(before: [Entry], after: [Entry], at: Int, added: Entry) {
  require 0 <= at < after.size, after[at] == added, before == after.without(at)
  require before.all_distinct(entry => entry.key()),
    every entry in before { entry.key() != added.key() }

  claim after.all_distinct(entry => entry.key())
  claim after.has(added) and every entry in before { after.has(entry) }
  claim every entry in after { entry == added or before.has(entry) }
}
