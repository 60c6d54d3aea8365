// The lines around a merge conflict belong to each of its sides. Read in order, those above reach
// only the first side, and those below only the last, so part of an entry could pass for the whole.
// A side can hold conflicts of its own, and those at its start or its end share its surroundings.

import ./faults { Fault }
import ./fields { Field, are_plain }
import ./flags { Flags }
import ./markers { Marker, paired_up }
import ./sequels { Sequel }

// Gives a fault or a flag to each field where a conflict parts an entry from the rest of its lines.
pub fn mark_cuts(edit all: List<Field>, markers: [Marker]) {
  claim if are_plain(old all) { are_plain(all) }

  paired = paired_up(markers, all.size)
  mark_cut_starts(edit all, paired)
  mark_cut_ends(edit all, paired)
}

// A side of a conflict, seen from above.
data Start {
  // The marker above the side, and the first field after that which has a keyword.
  marker: Marker,
  opening: Size,
  // What's just above the conflict.
  has_context: Bool,
  flags: Flags,
}

// Each side begins with whatever was just above its conflict.
fn mark_cut_starts(edit all: List<Field>, markers: [Marker]) {
  claim if are_plain(old all) { are_plain(all) }

  var open = List<Start>(), opening: Size = 0
  for marker in markers {
    opening = max(opening, marker.next_field)
    while opening < all.size and all[opening].keyword is :continuation { opening += 1 }

    if marker.kind is :start {
      has_context = all.get(marker.next_field - 1)?.keyword == :context
      var start = Start { marker, opening, has_context, flags: marker.flags }
      if open.last() is some(outer) and outer.opening == opening {
        start.has_context = outer.has_context
        start.flags = outer.flags_for(marker.line, marker.flags)
      }

      open.push(start)
    } else if open.pop() is some(side) {
      is_cut_off = side.marker.kind is not :start and side.opening < marker.next_field
      if is_cut_off and edit all.get(side.opening) is some(field) {
        if side.has_context and field.keyword is :id { spoil(edit field, side.marker) }
        field.gap.flags = side.flags_for(field.line, field.gap.flags)
      }

      if marker.kind is not :end { open.push(Start { ..side, marker, opening }) }
    }
  }
}

// Returns the flags that apply to a line at the start of the side, given those it has in the text.
fn Start.flags_for(self, line: Size, written: Flags) -> Flags {
  var flags = written
  if @marker.blank_line is some(blank_line) and blank_line < line {
    flags.merge(Flags { ..@flags, is_no_c_format: false })
  } else {
    // The side above mustn't let this one's translation off.
    if @marker.flags.is_no_c_format { flags.is_no_c_format = false }
    flags.merge(@flags)
  }

  flags
}

// A side of a conflict, seen from below.
data End {
  // The marker below the side.
  marker: Marker,
  // What's just below the conflict.
  below: Sequel,
}

// Each side goes on with whatever is just below its conflict.
fn mark_cut_ends(edit all: List<Field>, markers: [Marker]) {
  claim if are_plain(old all) { are_plain(all) }

  doubtful = sequels.of_doubtful_sides(all, markers)
  var open = List<End>()
  for at, marker in reverse markers {
    if marker.kind is :end {
      follows_any = all.get(marker.next_field)?.keyword is some(:continuation | :form(_))
      var end = End { marker, below: Sequel { follows_any } }
      if open.last() is some(outer) and outer.marker.next_field == marker.next_field {
        end.below = outer.below
      }

      open.push(end)
    } else if open.pop() is some(side) {
      is_cut_off = side.marker.kind is not :end and marker.next_field < side.marker.next_field
      if is_cut_off and edit all.get(side.marker.next_field - 1) is some(field) {
        if side.below.follows(field) { spoil(edit field, side.marker) }
      }

      if marker.kind is not :start {
        open.push(End { marker, below: side.below.merged(doubtful[at]) })
      }
    }
  }
}

fn spoil(edit field: Field, cut: Marker) {
  if field.fault is none { field.fault = Fault { line: cut.line, kind: :stray_line } }
}
