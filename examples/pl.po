# A Polish catalog with a few mistakes in it.
msgid ""
msgstr ""
"Content-Type: text/plain; charset=UTF-8\n"
"Plural-Forms: nplurals=3; plural=n==1 ? 0 : n%10>=2 && n%10<=4 && "
"(n%100<10 || n%100>=20) ? 1 : 2;\n"

msgctxt "menu"
msgid "Open"
msgstr "Otwórz"

msgid "Save"
msgstr "Zapisz

msgctxt "door"
msgid "Open"
msgstr "Otwarte"

#, fuzzy
msgid "Quit"
msgstr "Cicho"

#, c-format
msgid "%d file"
msgid_plural "%d files"
msgstr[0] "Jeden plik"
msgstr[1] "%d pliki"
msgstr[2] "%d plików"

#, c-format
msgid "Page %d of %s"
msgstr "%2$s, "
"strona %1$d"

#, c-format
msgid "Copied %d bytes to %s"
msgstr "Do %s skopiowano %d bajtów"
