// Compiles a translator's PO file into a binary catalog, and reads binary catalogs back.

must not panic

import ./src/entry { Entry }
import ./src/mo

// Returns the entries of a binary catalog, in the order that it has them.
export fn read_entries(binary: [u8]) -> List<Entry> fails mo.Unreadable { mo.decode(binary) }

// Returns a sentence that says why a binary catalog couldn't be read.
export fn explain(reason: mo.Unreadable) -> Text { reason.text() }
