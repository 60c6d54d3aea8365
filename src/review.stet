// Decides whether one entry's translation may go into the catalog.

import ./advice { Advice, left_out, warning }
import ./arguments
import ./format { FormatFault, Read }
import ./po { Draft }

// An entry that's accepted may have warnings.
pub type Verdict = accepted(List<Advice>) | untranslated | refused(Advice)

pub fn verdict(draft: Draft) -> Verdict {
  if draft.fault is some(fault) { return :refused(left_out(fault.line, :syntax(fault.kind))) }
  if draft.translations.all(form => form.text.is_empty()) { return :untranslated }
  if draft.flags.is_fuzzy { return :refused(left_out(draft.line, :needs_review)) }

  // The program would show nothing at all for some counts.
  if draft.translations.first_where(form => form.text.is_empty()) is some(form) {
    return :refused(left_out(form.line, :empty_form))
  }

  if draft.has_empty_key() { return :accepted([]) }  // The header isn't a format.
  if draft.flags.is_no_c_format and not draft.flags.is_c_format {
    return :accepted(language_warnings(draft))
  }

  original = original_reads(draft) catch fault {
    if draft.flags.is_c_format { return :refused(left_out(draft.line, :bad_original(fault))) }

    // With no flag, it's something like "100%" or a format for strftime, and isn't for printf.
    return :accepted([warning(draft.line, :unchecked)])
  }

  compare(draft, original)
}

// The program passes the same arguments whichever form is chosen, and the singular often has fewer.
fn original_reads(draft: Draft) -> List<Read> fails FormatFault {
  singular = format.reads(draft.id)
  if draft.plural_id is some(plural_id) { singular + format.reads(plural_id) } else { singular }
}

fn compare(draft: Draft, original: [Read]) -> Verdict {
  passed = arguments.passed_for(original) catch mismatch {
    return :refused(left_out(draft.line, :mismatch(mismatch)))
  }

  var are_all_shown = false
  for form in draft.translations {
    reads = format.reads(form.text) catch fault {
      return :refused(left_out(form.line, :bad_translation(fault)))
    }

    if passed.mismatch(reads) is some(mismatch) {
      return :refused(left_out(form.line, :mismatch(mismatch)))
    }

    // A form such as "one file" needn't show the count, so long as another does.
    if passed.are_all_shown(reads) { are_all_shown = true }
  }

  var warnings = language_warnings(draft)
  if not are_all_shown { warnings.push(warning(draft.line, :unused_argument)) }
  :accepted(warnings)
}

fn language_warnings(draft: Draft) -> List<Advice> {
  if draft.flags.is_other_format { [warning(draft.line, :unchecked)] } else { [] }
}
