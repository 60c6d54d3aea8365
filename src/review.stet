// Decides whether one entry's translation may go into the catalog.

import ./advice { Advice, left_out, warning }
import ./arguments
import ./format
import ./good_entry
import ./header { Conventions }
import ./originals { Originals }
import ./po { Draft }
import ./printf
import ./wide_percent

// gettext uses English's rule if the header has none.
const english_plural_count = 2

pub type Verdict = accepted(Acceptance) | untranslated | refused(Advice)

pub data Acceptance { warnings: List<Advice>, has_macros: Bool = false }

// Whether the advice gives a true reason to leave the entry out, and the line that it's true of.
spec fn explains(reason: Advice, draft: Draft, conventions: Conventions) -> Bool {
  line = reason.line
  match reason.problem {
    :syntax(kind) => draft.fault is some(fault) and fault.line == line and fault.kind == kind
    :needs_review => line == draft.line and draft.flags.is_fuzzy
    :empty_id => line == draft.line and draft.has_empty_key()
    :empty_form => any form in draft.translations { form.line == line and form.text.size == 0 }
    :needs_converting => conventions.is_ascii_only
      and not draft.entry().is_ascii()
      and (line == draft.line
        or any form in draft.translations { form.line == line and not form.text.is_ascii() })
    :not_utf8 => not good_entry.is_all_utf8(draft)
      and (line == draft.line
        or any form in draft.translations { form.line == line and not is_utf8(form.text) })
    :bad_original(_) => line == draft.line and good_entry.passed_to(draft) is none
    :bad_translation(_) => any form in draft.translations {
      form.line == line and printf.reads(form.text) is none
    }
    :wide_percent => any form in draft.translations {
      form.line == line and wide_percent.is_unsafe(form.text, conventions.charset)
    }
    :spaced_errno => any form in draft.translations {
      form.line == line and good_entry.adds_spaced_errno(draft, form.text)
    }
    :mismatch(_) => good_entry.passed_to(draft) is some(passed)
      and ((line == draft.line and not arguments.is_consistent(passed))
        or any form in draft.translations {
          form.line == line
            and printf.reads(form.text) is some(reads)
            and not arguments.is_safe(passed, reads)
        })
    else => false
  }
}

pub fn verdict(draft: Draft, conventions: Conventions) -> Verdict {
  claim (result is :accepted(_)) == good_entry.is_good(draft, conventions)
  claim if result is :accepted(accepted) {
    accepted.has_macros == good_entry.has_macros(draft)
      and every item in accepted.warnings { item.severity == :warning }
  }

  claim (result is :untranslated)
    == (draft.fault is none and every form in draft.translations { form.text.size == 0 })
  claim if result is :refused(reason) {
    reason.severity == :left_out and explains(reason, draft, conventions)
  }

  if draft.fault is some(fault) { return :refused(left_out(fault.line, :syntax(fault.kind))) }
  if draft.translations.all(form => form.text.is_empty()) { return :untranslated }
  if draft.flags.is_fuzzy { return :refused(left_out(draft.line, :needs_review)) }
  if draft.has_empty_key() { return :refused(left_out(draft.line, :empty_id)) }

  // The program would show nothing at all for some counts.
  if draft.translations.first_where(form => form.text.is_empty()) is some(form) {
    return :refused(left_out(form.line, :empty_form))
  }

  if conventions.is_ascii_only and line_where(draft, text => not text.is_ascii()) is some(line) {
    return :refused(left_out(line, :needs_converting))
  }

  if conventions.is_utf8() and line_where(draft, text => text.utf8() is none) is some(line) {
    return :refused(left_out(line, :not_utf8))
  }

  var accepted = check_placeholders(draft, conventions) catch reason { return :refused(reason) }

  // This is only a warning, since the fault may be the header's.
  plural_count = conventions.plural_count else english_plural_count
  if draft.plural_id is not none and draft.translations.size != plural_count {
    accepted.warnings.push(warning(draft.line, :form_count(plural_count)))
  }

  :accepted(accepted)
}

// Returns the line to give advice on, if any of an entry's text is bad.
fn line_where(draft: Draft, is_bad: pure fn([u8]) -> Bool) -> Size? {
  if is_bad(draft.id) { return draft.line }
  if draft.context is some(context) and is_bad(context) { return draft.line }
  if draft.plural_id is some(plural_id) and is_bad(plural_id) { return draft.line }
  draft.translations.first_where(form => is_bad(form.text))?.line
}

// Fails with the reason to leave the entry out.
fn check_placeholders(draft: Draft, conventions: Conventions) -> Acceptance fails Advice {
  claim succeeds
    == (good_entry.cannot_crash(draft)
      and good_entry.originals_agree(draft)
      and good_entry.hides_no_placeholder(draft, conventions))
  claim if succeeds {
    result.has_macros == good_entry.has_macros(draft)
      and every item in result.warnings { item.severity == :warning }
  }

  claim if fails reason {
    reason.severity == :left_out and explains(reason, draft, conventions)
  }

  var warnings = List<Advice>()
  if draft.flags.is_other_format { warnings.push(warning(draft.line, :unchecked)) }
  if draft.flags.rule_out_printf() { return Acceptance { warnings } }

  originals = Originals(draft) catch problem {
    // It may be something like "100%", a format for strftime, or Qt's "%n files".
    if problem is :bad_original(_) and not is_for_printf(draft) {
      return Acceptance { warnings: [warning(draft.line, :unchecked)] }
    }

    fail left_out(draft.line, problem)
  }

  var are_all_shown = false
  for form in draft.translations {
    reads = originals.check(form.text, conventions.charset) catch problem {
      fail left_out(form.line, problem)
    }

    // A form such as "one file" needn't show the count, so long as another does.
    if originals.passed.are_all_shown(reads) { are_all_shown = true }
  }

  if not are_all_shown { warnings.push(warning(draft.line, :unused_argument)) }

  // A safe form can only have a macro if an original does.
  Acceptance { warnings, has_macros: originals.passed.have_a_macro() }
}

fn is_for_printf(draft: Draft) -> Bool {
  if draft.flags.is_c_format { return true }
  if draft.flags.is_other_format { return false }
  format.is_format(draft.id) and format.is_format(draft.plural_id else [])
}
