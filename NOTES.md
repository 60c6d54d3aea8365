# Notes

## Open questions about the spec
- **Which messages are formats?** The spec says to compare each translation, but only the program
  knows what it passes to printf. The safer reading is taken: a message is compared even without a
  `c-format` flag, unless it's flagged `no-c-format`, or has no flag and printf couldn't read it.
- **Which placeholders?** C's printf. Other languages' (`{name}`, `%1`) aren't understood.
- **Which binary format?** GNU's MO, so that gettext can load it.

## Rules that must always hold
1. No translation makes the program read an argument as the wrong type, or read one that it wasn't
   given.
2. A translation that's marked as needing review never reaches users.
3. The program finds every translation that was kept, and never gets one from another context.
4. One faulty entry never costs me the valid entries around it.
5. If my translation is left out, I'm told why, and on which line.
6. A binary catalog reads back as exactly the entries that went in.
7. No file, however damaged, crashes or hangs the build tool.
