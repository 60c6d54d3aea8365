// Which translations the lines below a merge conflict could be the rest of. If the conflict's last
// marker is missing, any line of its last side may really be below it.

import ./fields { Field }
import ./markers { Marker }

// Some lines could follow any translation, and others only one that stops short of a form.
pub data Sequel { follows_any: Bool = false, last_form: Int = 0 }

pub fn Sequel.merged(self, other: Sequel) -> Sequel {
  Sequel {
    follows_any: @follows_any or other.follows_any,
    last_form: max(@last_form, other.last_form),
  }
}

// Whether the lines could be the rest of a translation that ends with this field.
pub fn Sequel.follows(self, field: Field) -> Bool {
  @follows_any or match field.keyword {
    :form(index) => index < @last_form
    :continuation => 0 < @last_form
    :context | :id | :plural_id | :translation | :misspelled => false
  }
}

// A conflict that has been read from its end up to some line.
data Conflict {
  // That line is in its last side, where the conflict may have ended anywhere.
  is_in_doubt: Bool,
  // What's in the conflict, from that line down.
  inside: Sequel = Sequel {},
}

// Returns a sequel for each of the paired markers. It's empty, unless the side below the marker is
// a last one, whose conflict may have ended anywhere in it.
pub fn of_doubtful_sides(all: [Field], markers: [Marker]) -> List<Sequel> {
  claim result.size == markers.size

  var found = List.filled(markers.size, Sequel {}), open = List<Conflict>(), unread = all.size
  for at, marker in reverse markers {
    if edit open.last() is some(conflict) {
      for field in all.slice(marker.next_field, unread) else [] {
        conflict.inside = conflict.inside.merged(sequel_in(field))
      }
    }

    unread = marker.next_field
    match marker.kind {
      :end => {
        // This marker may be the outer conflict's, and the missing one this conflict's.
        is_outer_in_doubt = open.last()?.is_in_doubt == true
        open.push(Conflict { is_in_doubt: marker.is_missing or is_outer_in_doubt })
      }
      :base | :divider => if edit open.last() is some(conflict) and conflict.is_in_doubt {
        found[at] = conflict.inside
        conflict.is_in_doubt = false
      }
      :start => if open.pop() is some(inner) and edit open.last() is some(outer) {
        outer.inside = outer.inside.merged(inner.inside)
      }
    }
  }

  found
}

// What could follow a last marker that was just above this field, or between its lines.
fn sequel_in(field: Field) -> Sequel {
  is_wrapped = field.first_line_size < (field.text else []).size
  match field.keyword {
    :continuation => Sequel { follows_any: true }
    :translation => Sequel { follows_any: is_wrapped }
    :form(index) => Sequel { follows_any: is_wrapped, last_form: index }
    :context | :id | :plural_id | :misspelled => Sequel {}
  }
}
