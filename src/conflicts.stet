// The lines around a merge conflict belong to each of its sides. Read in order, those above reach
// only the first side, and those below only the last, so part of an entry could pass for the whole.

import ./fields { Fault, Field, Marker, are_plain }
import ./flags { Flags }

// Gives a fault or a flag to each field where a conflict parts an entry from the rest of its lines.
pub fn mark_cuts(edit all: List<Field>, markers: [Marker]) {
  claim if are_plain(old all) { are_plain(all) }

  var start: Size? = none
  for at, marker in markers {
    if marker.kind is :start { start = at }
    if marker.kind is :end and start.take() is some(first) {
      for cut in first + 1..at {
        mark_lost_start(edit all, markers[first], markers[cut], markers[cut + 1])
        mark_lost_end(edit all, markers[first], markers[cut], marker)
      }
    }
  }
}

// The side from `cut` to `next` begins with whatever was just above the conflict.
fn mark_lost_start(edit all: List<Field>, start: Marker, cut: Marker, next: Marker) {
  claim if are_plain(old all) { are_plain(all) }

  has_context = all.get(start.next_field - 1)?.keyword == :context
  side = all.slice(cut.next_field, next.next_field) else return
  opening = side.find_where(field => field.keyword is not :continuation) else return
  edit field = all[cut.next_field + opening]
  if has_context and field.keyword is :id { spoil(edit field, cut) }

  if cut.blank_line is some(line) and line < field.line {
    field.gap.flags.merge(Flags { ..start.flags, is_no_c_format: false })
  } else {
    // The side above mustn't let this one's translation off.
    if cut.flags.is_no_c_format { field.gap.flags.is_no_c_format = false }
    field.gap.flags.merge(start.flags)
  }
}

// The side above the cut goes on with whatever is just below the conflict.
fn mark_lost_end(edit all: List<Field>, start: Marker, cut: Marker, end: Marker) {
  claim if are_plain(old all) { are_plain(all) }

  goes_on = all.get(end.next_field)?.keyword is some(:continuation | :form(_))
  if not goes_on or cut.next_field == start.next_field { return }
  if edit all.get(cut.next_field - 1) is some(field) { spoil(edit field, cut) }
}

fn spoil(edit field: Field, cut: Marker) {
  if field.fault is none { field.fault = Fault { line: cut.line, kind: :stray_line } }
}
