// What the originals of a compared entry allow a form to do, whether it's that entry's own or a
// duplicate's.

import ./advice { Problem }
import ./arguments { Arguments }
import ./form { Form }
import ./format { FormatFault, Read }
import ./good_entry
import ./po { Draft }
import ./printf
import ./wide_percent

pub type Originals { pub readonly passed: Arguments, have_spaced_errno: Bool }

// Fails if they aren't valid formats, or if they disagree on an argument's type.
pub fn Originals.new(draft: Draft) -> Originals fails Problem {
  claim if succeeds { result.are_of(draft) }

  reads = original_reads(draft) catch fault { fail :bad_original(fault) }
  passed = arguments.passed_for(reads) catch mismatch { fail :mismatch(mismatch) }
  have_spaced_errno =
    format.has_spaced_errno(draft.id) or format.has_spaced_errno(draft.plural_id else [])
  Originals { passed, have_spaced_errno }
}

// The program passes the same arguments whichever form is chosen, and the singular often has fewer.
fn original_reads(draft: Draft) -> List<Read> fails FormatFault {
  format.reads(draft.id) + format.reads(draft.plural_id else [])
}

// Returns none if a good entry isn't compared.
pub fn if_compared(draft: Draft) -> Originals? {
  claim if good_entry.originals_agree(draft) {
    (result is not none) == good_entry.is_compared(draft)
  }

  claim if result is some(originals) { originals.are_of(draft) }

  if draft.flags.rule_out_printf() { return none }
  Originals(draft) catch _ { return none }
}

// Returns what a form reads, or fails with the reason that it isn't safe.
pub fn Originals.check(self, text: [u8], charset: [u8]) -> List<Read> fails Problem {
  reads = format.reads(text) catch fault { fail :bad_translation(fault) }
  if @passed.mismatch(reads) is some(mismatch) { fail :mismatch(mismatch) }
  if wide_percent.is_unsafe(text, charset) { fail :wide_percent }
  if not @have_spaced_errno and format.has_spaced_errno(text) { fail :spaced_errno }
  reads
}

// Whether another entry's form is safe.
pub fn Originals.can_take(self, form: Form) -> Bool {
  claim result == @accept(form)

  reads = @check(form.text, form.charset) catch _ { return false }
  form.expands_macros or not reads.any(each => each.as_type is :macro(_))
}

// Returns what two entries both allow.
pub fn Originals.shared_with(self, other: Originals) -> Originals {
  claim result.are_shared_by(self, other)

  Originals {
    passed: @passed.shared_with(other.passed),
    have_spaced_errno: @have_spaced_errno and other.have_spaced_errno,
  }
}

pub spec fn Originals.are_of(self, draft: Draft) -> Bool {
  opaque

  good_entry.passed_to(draft) is some(original)
    and @passed.are_for(original)
    and @have_spaced_errno
      == (printf.has_spaced_errno(draft.id) or printf.has_spaced_errno(draft.plural_id else []))
}

// What `can_take` has to answer.
pub spec fn Originals.accept(self, form: Form) -> Bool {
  opaque

  printf.reads(form.text) is some(reads)
    and @passed.accept(reads)
    and (form.expands_macros or not good_entry.reads_a_macro(reads))
    and not wide_percent.is_unsafe(form.text, form.charset)
    and (@have_spaced_errno or not printf.has_spaced_errno(form.text))
}

pub spec fn Originals.are_shared_by(self, one: Originals, other: Originals) -> Bool {
  opaque

  @have_spaced_errno == (one.have_spaced_errno and other.have_spaced_errno) and every each: Read {
    @passed.allow_read(each) == (one.passed.allow_read(each) and other.passed.allow_read(each))
  }
}

pub proof fn Originals.accept_what_is_safe(self, draft: Draft, form: Form) {
  require @are_of(draft)

  claim @accept(form) == good_entry.is_safe_form(form, draft)
}

pub proof fn Originals.accept_what_both_do(self, one: Originals, other: Originals, form: Form) {
  require @are_shared_by(one, other)

  claim @accept(form) == (one.accept(form) and other.accept(form))
}
