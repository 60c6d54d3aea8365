// The lines that git puts around and between the sides of a merge conflict.

import ./flags { Flags }

pub type MarkerKind = start | base | divider | end

pub data Marker {
  kind: MarkerKind,
  line: Size,
  // How many fields begin above it.
  next_field: Size,
  // The flags between the last of those and the marker.
  flags: Flags,
  // The first blank line below it.
  blank_line: Size? = none,
  // It isn't in the file, and stands for a conflict's last marker.
  is_missing: Bool = false,
}

pub fn kind_of(line: [u8]) -> MarkerKind? {
  match line.first_items(7) {
    "<<<<<<<" => :start
    "|||||||" => :base
    "=======" => :divider
    ">>>>>>>" => :end
    else => none
  }
}

// `markers` has all those above the blank line.
pub fn note_blank_line(edit markers: List<Marker>, line: Size) {
  for edit marker in reverse markers {
    if marker.blank_line is not none { break }
    marker.blank_line = line
  }
}

// Leaves out the markers that are in no conflict, and puts each missing last marker as far
// down as it can have been.
pub fn paired_up(markers: [Marker], field_count: Size) -> List<Marker> {
  // `undivided` has the depth of each open conflict that's still waiting for its divider.
  var paired = List<Marker>(), undivided = List<Int>(), depth = 0
  paired.reserve(markers.size)
  for marker in markers {
    if marker.kind is :start {
      depth += 1
      undivided.push(depth)
    } else if depth == 0 {
      continue
    } else if marker.kind is :end {
      if undivided.last() == depth { _ = undivided.pop() }
      depth -= 1
    } else if undivided.last() is some(owner) {
      // Any conflict inside that one has had its divider, so it must have ended.
      while depth > owner {
        paired.push(Marker { ..marker, kind: :end, is_missing: true })
        depth -= 1
      }

      if marker.kind is :divider { _ = undivided.pop() }
    }

    paired.push(marker)
  }

  // A first marker with no divider has no last side to be in doubt about.
  last = markers.last() else return paired
  while depth > 0 {
    is_divided = undivided.last() != depth
    if not is_divided { _ = undivided.pop() }
    paired.push(Marker { ..last, kind: :end, next_field: field_count, is_missing: is_divided })
    depth -= 1
  }

  paired
}
