// Defines a good entry, for the claims. None of this runs, and review.stet is proved to follow it.

import ./arguments
import ./entry { Entry }
import ./form { Form }
import ./format { Read }
import ./header { Conventions }
import ./po { Draft, Translation }
import ./printf
import ./wide_percent

// An entry that has to be accepted.
pub spec fn is_good(draft: Draft, conventions: Conventions) -> Bool {
  is_fit_to_show(draft)
    and not draft.has_empty_key()
    and (not conventions.is_ascii_only or draft.entry().is_ascii())
    and (not conventions.is_utf8() or is_all_utf8(draft))
    and originals_agree(draft)
    and hides_no_placeholder(draft, conventions)
}

// What users rely on, of any entry that reaches them.
spec fn is_fit_to_show(draft: Draft) -> Bool {
  draft.fault is none
    and not draft.flags.is_fuzzy
    and draft.translations.size > 0
    and (every form in draft.translations { form.text.size > 0 })
    and cannot_crash(draft)
}

// If an entry has both flags, it's safer to compare it.
spec fn is_let_off(draft: Draft) -> Bool {
  draft.flags.is_no_c_format and not draft.flags.is_c_format
}

// Only a `no-c-format` flag, or an original that isn't meant for printf, lets an entry off.
pub spec fn cannot_crash(draft: Draft) -> Bool {
  if is_let_off(draft) { return true }
  passed = passed_to(draft) else return is_not_for_printf(draft)
  every form in draft.translations {
    printf.reads(form.text) is some(reads) and arguments.is_safe(passed, reads)
  }
}

// Whether a program that uses this draft's originals can print each form that it may get from the
// entry. With no plural it calls gettext, which only returns the first.
pub spec fn cannot_crash_users_of(draft: Draft, entry: Entry) -> Bool {
  if is_let_off(draft) { return true }
  passed = passed_to(draft) else return true
  every at, form in entry.translations {
    (at > 0 and draft.plural_id is none)
      or (printf.reads(form) is some(reads) and arguments.is_safe(passed, reads))
  }
}

// This is asked of an entry whose originals aren't both valid formats.
spec fn is_not_for_printf(draft: Draft) -> Bool {
  not draft.flags.is_c_format
    and (draft.flags.is_other_format
      or printf.parse(draft.id) is none
      or printf.parse(draft.plural_id else []) is none)
}

pub spec fn hides_no_placeholder(draft: Draft, conventions: Conventions) -> Bool {
  not is_compared(draft) or every form in draft.translations {
    not wide_percent.is_unsafe(form.text, conventions.charset)
      and not adds_spaced_errno(draft, form.text)
  }
}

pub spec fn adds_spaced_errno(draft: Draft, form: [u8]) -> Bool {
  printf.has_spaced_errno(form)
    and not printf.has_spaced_errno(draft.id)
    and not printf.has_spaced_errno(draft.plural_id else [])
}

pub spec fn is_all_utf8(draft: Draft) -> Bool {
  is_utf8(draft.context else [])
    and is_utf8(draft.id)
    and is_utf8(draft.plural_id else [])
    and every form in draft.translations { is_utf8(form.text) }
}

pub spec fn originals_agree(draft: Draft) -> Bool {
  is_let_off(draft) or arguments.is_consistent(passed_to(draft) else [])
}

pub spec fn is_compared(draft: Draft) -> Bool {
  not is_let_off(draft) and passed_to(draft) is not none
}

// Whether a draft's translation is also safe for another's originals, if those are compared.
pub spec fn is_safe_for(draft: Draft, other: Draft, conventions: Conventions) -> Bool {
  opaque

  not is_compared(other) or every at, form in draft.translations {
    (at > 0 and other.plural_id is none) or is_safe_form(form_of(draft, form, conventions), other)
  }
}

pub spec fn form_of(draft: Draft, translation: Translation, conventions: Conventions) -> Form {
  Form { text: translation.text, charset: conventions.charset, expands_macros: is_compared(draft) }
}

pub spec fn is_safe_form(form: Form, other: Draft) -> Bool {
  opaque

  passed_to(other) is some(passed)
    and printf.reads(form.text) is some(reads)
    and arguments.is_safe(passed, reads)
    and (form.expands_macros or not reads_a_macro(reads))
    and not wide_percent.is_unsafe(form.text, form.charset)
    and not adds_spaced_errno(other, form.text)
}

pub proof fn is_safe_for_itself(draft: Draft, conventions: Conventions) {
  require is_good(draft, conventions)

  claim is_safe_for(draft, draft, conventions)
}

// What the two originals read, or none if either isn't a valid format.
pub spec fn passed_to(draft: Draft) -> [Read]? {
  (try printf.reads(draft.id)) + (try printf.reads(draft.plural_id else []))
}

// Whether the entry's placeholders are compared, and an original or a form has a macro.
pub spec fn has_macros(draft: Draft) -> Bool {
  if is_let_off(draft) { return false }
  passed = passed_to(draft) else return false
  reads_a_macro(passed)
    or any form in draft.translations { reads_a_macro(printf.reads(form.text) else []) }
}

pub spec fn reads_a_macro(reads: [Read]) -> Bool {
  any each in reads { each.as_type is :macro(_) }
}
