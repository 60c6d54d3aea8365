// Chooses the entries of a catalog, and puts them in the order that gettext searches.

import ./advice { Advice, left_out }
import ./duplicates { clashes_on, is_eligible, is_first_eligible }
import ./entry { Entry }
import ./good_entry
import ./header { Conventions }
import ./plural_forms
import ./po { Draft }
import ./review

// A catalog has a table for the entries with macros, and one for the others.
pub data Selection { plain: List<Entry>, with_macros: List<Entry>, advice: List<Advice> }

pub spec fn Selection.entries(self) -> [Entry] { @plain + @with_macros }

pub spec fn is_from_an_eligible_draft(
  entry: Entry,
  drafts: [Draft],
  conventions: Conventions,
) -> Bool {
  any draft in drafts {
    is_eligible(draft, drafts, conventions) and entry == draft.entry()
  }
}

// Whether the entries are from eligible drafts that all have macros, or that all have none.
pub spec fn are_of_one_kind(
  entries: [Entry],
  has_macros: Bool,
  drafts: [Draft],
  conventions: Conventions,
) -> Bool {
  every entry in entries {
    any draft in drafts {
      is_eligible(draft, drafts, conventions)
        and entry == draft.entry()
        and good_entry.has_macros(draft) == has_macros
    }
  }
}

pub spec fn are_sorted(entries: [Entry]) -> Bool {
  every at in 1..entries.size { entries[at - 1].key() < entries[at].key() }
}

pub spec fn has_each_first_eligible(
  entries: [Entry],
  drafts: [Draft],
  conventions: Conventions,
) -> Bool {
  every at, draft in drafts {
    if is_first_eligible(drafts, at, conventions) { entries.has(draft.entry()) }
  }
}

// What a selection from these drafts has to be, whatever its order.
pub spec fn Selection.is_from(self, drafts: [Draft], conventions: Conventions) -> Bool {
  are_of_one_kind(@plain, false, drafts, conventions)
    and are_of_one_kind(@with_macros, true, drafts, conventions)
    and has_each_first_eligible(@entries(), drafts, conventions)
}

// A draft that isn't good, such as the header, makes no difference to which ones are kept.
pub proof fn bad_draft_costs_nothing(
  selection: Selection,
  drafts: [Draft],
  bad: Int,
  conventions: Conventions,
) {
  require 0 <= bad < drafts.size, not good_entry.is_good(drafts[bad], conventions)
  require selection.is_from(drafts.without(bad), conventions)

  claim selection.is_from(drafts, conventions)
  claim every draft in drafts {
    if is_accounted_for(
      draft,
      drafts.without(bad),
      conventions,
      selection.entries(),
      selection.advice,
    ) {
      is_accounted_for(draft, drafts, conventions, selection.entries(), selection.advice)
    }
  }

  duplicates.bad_draft_has_no_say(drafts, bad, conventions)
}

// A program may have taken its originals from any good draft, and finds whichever entry was kept.
pub spec fn crash_no_program(entries: [Entry], drafts: [Draft], conventions: Conventions) -> Bool {
  every entry in entries {
    every draft in drafts {
      if good_entry.is_good(draft, conventions)
          and draft.context == entry.context
          and draft.id == entry.id {
        good_entry.cannot_crash_users_of(draft, entry)
      }
    }
  }
}

// An eligible draft's translation is safe for its rivals, and so are copies of its last form.
pub proof fn eligible_entries_crash_no_program(
  entries: [Entry],
  written: [Entry],
  count: Int?,
  drafts: [Draft],
  conventions: Conventions,
) {
  require plural_forms.are_filled(entries, written, count)
  require every entry in written { is_from_an_eligible_draft(entry, drafts, conventions) }

  claim crash_no_program(entries, drafts, conventions)
}

// A draft's fate doesn't depend on any other's faults. If it's accepted, it's kept, unless another
// translation of its message was, or it clashes with one. If it's left out, there's advice that
// says so.
pub spec fn is_accounted_for(
  draft: Draft,
  drafts: [Draft],
  conventions: Conventions,
  entries: [Entry],
  advice: [Advice],
) -> Bool {
  opaque

  match review.verdict(draft, conventions) {
    :accepted(_) => entries.has(draft.entry())
      or any item in advice { explains_loss(item, draft, drafts, conventions, entries) }
    :refused(reason) => advice.has(reason)
    :untranslated => true
  }
}

spec fn explains_loss(
  item: Advice,
  draft: Draft,
  drafts: [Draft],
  conventions: Conventions,
  entries: [Entry],
) -> Bool {
  item.line == draft.line and match item.problem {
    :duplicate(_) => any entry in entries { entry.key() == draft.key() }
    :clash(line) => clashes_on(line, draft, drafts, conventions)
    else => false
  }
}

// More entries and more advice leave no draft unaccounted for.
pub proof fn stays_accounted_for(
  draft: Draft,
  drafts: [Draft],
  conventions: Conventions,
  entries: [Entry],
  advice: [Advice],
  more_entries: [Entry],
  more_advice: [Advice],
) {
  require is_accounted_for(draft, drafts, conventions, entries, advice)
  require every entry in entries { more_entries.has(entry) }
  require every item in advice { more_advice.has(item) }

  claim is_accounted_for(draft, drafts, conventions, more_entries, more_advice)
}

pub fn select(drafts: [Draft], conventions: Conventions) -> Selection {
  claim are_of_one_kind(result.plain, false, drafts, conventions)
  claim are_of_one_kind(result.with_macros, true, drafts, conventions)
  claim has_each_first_eligible(result.entries(), drafts, conventions)
  claim every draft in drafts {
    is_accounted_for(draft, drafts, conventions, result.entries(), result.advice)
  }

  claim result.entries().all_distinct(entry => entry.key())
  claim are_sorted(result.plain) and are_sorted(result.with_macros)

  var selection = choose(drafts, conventions)
  spec unsorted = selection.entries()
  selection.plain.sort_by(entry => entry.key())
  selection.with_macros.sort_by(entry => entry.key())
  prove every entry in unsorted { selection.entries().has(entry) }
  prove every draft in drafts {
    is_accounted_for(draft, drafts, conventions, selection.entries(), selection.advice)
  } by {
    stays_accounted_for(
      draft,
      drafts,
      conventions,
      unsorted,
      selection.advice,
      selection.entries(),
      selection.advice,
    )
  }

  selection
}

// Of the eligible entries that have the same key, the first is kept.
fn choose(drafts: [Draft], conventions: Conventions) -> Selection {
  claim are_of_one_kind(result.plain, false, drafts, conventions)
  claim are_of_one_kind(result.with_macros, true, drafts, conventions)
  claim has_each_first_eligible(result.entries(), drafts, conventions)
  claim every draft in drafts {
    is_accounted_for(draft, drafts, conventions, result.entries(), result.advice)
  }

  claim result.entries().all_distinct(entry => entry.key())

  losers = duplicates.losers(drafts, conventions)
  var plain = List<Entry>(), with_macros = List<Entry>(), advice = List<Advice>()
  spec var kept = plain + with_macros
  for at, draft in drafts {
    invariant kept == plain + with_macros and kept.all_distinct(entry => entry.key())
    invariant every entry in kept {
      any done in 0..at {
        is_first_eligible(drafts, done, conventions) and entry == drafts[done].entry()
      }
    }

    invariant are_of_one_kind(plain, false, drafts, conventions)
    invariant are_of_one_kind(with_macros, true, drafts, conventions)
    invariant every done in 0..at {
      is_accounted_for(drafts[done], drafts, conventions, kept, advice)
    }

    invariant every done in 0..at {
      if is_first_eligible(drafts, done, conventions) { kept.has(drafts[done].entry()) }
    }

    spec kept_before = kept
    spec advice_before = advice
    match review.verdict(draft, conventions) {
      :untranslated => {}
      :refused(reason) => advice.push(reason)
      :accepted(accepted) => if losers.get(at) is some(problem) {
        advice.push(left_out(draft.line, problem))
        prove explains_loss(advice[advice.size - 1], draft, drafts, conventions, kept)
      } else {
        entry = draft.entry()
        if accepted.has_macros { with_macros.push(entry) } else { plain.push(entry) }
        spec added = if accepted.has_macros { kept.size } else { plain.size - 1 }
        proof insertion_keeps_the_rest(kept, plain + with_macros, added, draft.entry())
        spec kept = plain + with_macros
        advice.extend(accepted.warnings)
      }
    }

    prove is_accounted_for(draft, drafts, conventions, kept, advice)
    prove every done in 0..at {
      is_accounted_for(drafts[done], drafts, conventions, kept, advice)
    } by {
      stays_accounted_for(
        drafts[done],
        drafts,
        conventions,
        kept_before,
        advice_before,
        kept,
        advice,
      )
    }
  }

  Selection { plain, with_macros, advice }
}

proof fn insertion_keeps_the_rest(before: [Entry], after: [Entry], at: Int, added: Entry) {
  require 0 <= at < after.size, after[at] == added, before == after.without(at)
  require before.all_distinct(entry => entry.key()),
    every entry in before { entry.key() != added.key() }

  claim after.all_distinct(entry => entry.key())
  claim after.has(added) and every entry in before { after.has(entry) }
  claim every entry in after { entry == added or before.has(entry) }
}
