// Decides whether one entry's translation may go into the catalog.

import ./advice { Advice, left_out }
import ./po { Draft }

pub type Verdict = accepted | untranslated | refused(Advice)

pub fn verdict(draft: Draft) -> Verdict {
  if draft.fault is some(fault) { return :refused(left_out(fault.line, :syntax(fault.kind))) }
  if draft.translations.all(form => form.text.is_empty()) { return :untranslated }
  if draft.flags.is_fuzzy { return :refused(left_out(draft.line, :needs_review)) }

  // The program would show nothing at all for some counts.
  if draft.translations.first_where(form => form.text.is_empty()) is some(form) {
    return :refused(left_out(form.line, :empty_form))
  }

  :accepted
}
