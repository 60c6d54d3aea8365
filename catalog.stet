// Compiles a translator's PO file into a binary catalog, and reads binary catalogs back.

must not panic

import ./src/advice { Advice, left_out }
import ./src/entry { Entry }
import ./src/header
import ./src/mo
import ./src/po
import ./src/selection

pub data Compiled {
  // The contents of a .mo file.
  binary: List<u8>,
  // In order of line.
  advice: List<Advice>,
}

// Compiles the contents of a PO file. A faulty entry is left out with advice, and doesn't fail the
// call. The catalog always has a header.
export fn compile(source: [u8]) -> Compiled fails mo.TooLarge {
  var document = po.parse(source)
  head = header.take_from(edit document.drafts)
  selected = selection.select(document.drafts, head.conventions)

  // A stray line inside an entry is also that entry's fault, and is only reported once.
  var advice = document.stray_lines.map(line => left_out(line, :syntax(:stray_line)))
  advice.extend(head.advice)
  advice.extend(selected.advice)
  advice.sort_by_int(item => item.line)
  advice.dedup()
  Compiled { binary: mo.encode([head.entry()] + selected.entries), advice }
}

// Returns the entries of a binary catalog, in the order that it has them.
export fn read_entries(binary: [u8]) -> List<Entry> fails mo.Unreadable { mo.decode(binary) }

// Returns a sentence that says why a binary catalog couldn't be read.
export fn explain(reason: mo.Unreadable) -> Text { reason.text() }
