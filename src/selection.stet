// Chooses the entries of a catalog, and puts them in the order that gettext searches.

import ./advice { Advice, left_out }
import ./entry { Entry }
import ./header { Conventions }
import ./po { Draft }
import ./review

pub data Selection { entries: List<Entry>, advice: List<Advice> }

// Of the accepted entries that have the same key, the first is kept.
pub fn select(drafts: [Draft], conventions: Conventions) -> Selection {
  var entries = List<Entry>(), advice = List<Advice>(), kept_lines = Map<List<u8>, Size>()
  for draft in drafts {
    match review.verdict(draft, conventions) {
      :untranslated => {}
      :refused(reason) => advice.push(reason)
      :accepted(warnings) => {
        entry = draft.entry()
        key = entry.key()
        if kept_lines.get(key) is some(line) {
          advice.push(left_out(draft.line, :duplicate(line)))
        } else {
          kept_lines[key] = draft.line
          entries.push(entry)
          advice.extend(warnings)
        }
      }
    }
  }

  entries.sort_by(entry => entry.key())
  Selection { entries, advice }
}
