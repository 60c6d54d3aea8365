# catalog

A library for C that compiles translators' PO files into binary catalogs. SPEC.md describes it.
