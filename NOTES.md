# Notes

## Open questions about the spec
- **Does a faulty id make a file with no header a tree?** A misspelled one does, as in `0 @i1@ INDI`, so long as it has something between two @ signs. `0 @ $5 each` and `0 @I1 INDI` don't, since a refusal loses nothing. Any word that begins with @ could count instead.
- **Does a declaration that has a CONT or an id declare anything?** It's an error, and is ignored if its tag has a sound declaration. Otherwise it still counts, so that its links are checked, and two such declarations of one tag can make it ambiguous. It could instead never count, as a malformed one doesn't.

## Rules that must always hold
1. Every one-way family link is reported, with both records named, and a two-way link never is.
2. Same-sex partners, single parents, adoptions and children with several families are never errors.
3. My dates, and all my other values, come out just as I wrote them.
4. The copy loses no line and moves none, so an extension stays under its original parent.
5. A bad line is reported by its number, and doesn't stop the rest of the file from being checked.
6. The exit code is 0 only if no error was found.
7. An input that isn't a tree never makes or changes a file.
8. What `--out` saves is exactly what would have been printed.
9. A repeated or faulty declaration never changes what the header's other declarations mean.

## Other rules
The owner has settled these:
- A copy is printed even when there are errors. It mends layout alone, and keeps each faulty line in its place. The exit code says whether it's fit to share.
- A family with two HUSB lines, or two WIFE lines, gets a warning, and both links are checked.
- A FAMC under an event, such as an adoption, gets a warning if the family doesn't point back. So does one event that names several families.
- An extension tag that's declared as a family link is still one in a new place, such as under BAPM, anywhere in a person's or a family's record. It's treated as an event's FAMC is: a warning if the other record doesn't answer it, and never an answer itself.
- A CHIL that only an adoption's FAMC answers is an error. The child needs their own `1 FAMC` too.
- A readable level is always believed, with no guess. After `1 @I2@ INDI`, that person's lines count as the previous record's, and wrapped text such as `0 children` ends its record.
- An extension may put a standard structure anywhere. A tag that's declared as SEX passes at level 0, and one that's declared as DATE passes as a value of SEX.
- The VERS under GEDC is one line, so a CONT under it is an error on the VERS line. The VERS under the header's SOUR is free text.

The rest:
- If two records share an id, that's an error, and pointers lead to the first.
- A pointer with a misspelled id, or with extra spaces before or after it, is an error, but is still followed. One that lacks an @ isn't followed.
- Nothing is reported as a missing child of a structure that has an unreadable line under it. A family link on such a line doesn't count, so its other end is reported as one-way.
- A line with no level ends no structure, unless it's plainly a mistyped one. With an id and a tag, as in `O @I2@ INDI`, it's taken to be at level 0, and with a number run into a tag, as in `1DEAT`, at that level.
- Several lines in a row that have no parent are one error, on the first of them.
- What's under a misplaced or misspelled tag is treated as it is in an unfamiliar extension.
- A layout warning is given once for the file, and a warning about an extension tag once for each parent tag, with a count of the other lines.
- A missing byte-order mark, or a missing line ending at the end of the file, is added with no warning.
- Years BCE are leap years as if the calendar's rule had always held, so 1 BCE is one.
- `--out` may name the input, which is then replaced by its copy.
- A file isn't text if it has a NUL byte, and begins with neither a byte-order mark nor a level of 0.
- A level's leading zeros are dropped only if it's below 10 and has a standard or an extension tag after it. Any other such line may be wrapped text, as `01097 Dresden` is, so it counts as unreadable and is copied as it is.
- If an extension tag is declared as several structures, it's a record at level 0, and otherwise the one that the standard has under that parent. If that leaves a choice, or one of them is unfamiliar and could be there too, it's a warning, and the tag is treated as unfamiliar, so it isn't a link.
