// Compiles a translator's PO file into a binary catalog, and reads binary catalogs back.

must not panic
