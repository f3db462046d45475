# Notes

## Open questions about the spec
- **Is a PLAC blank if it has only a tab, a no-break space or a `?`?** No. Only plain spaces and commas are blank, so any of those under DEAT, BURI or CREM makes someone dead, and shares them. Other kinds of space could be blank too.
- **Should a tree replace a file if it has a `0 TRLR`, but not at its end?** It does, since that's another error than being cut short. So does a letter that quotes both `0 HEAD` and `0 TRLR`, or two joined trees of which the second is cut. Those could be refused too.

## Rules that must always hold
1. Every one-way family link is reported, with both records named, and a two-way link never is.
2. Same-sex partners, single parents, adoptions and children with several families are never errors.
3. My dates, and all my other values, come out just as I wrote them.
4. The copy moves no line, so an extension stays under its original parent. Only `--private` lets it lose one.
5. A bad line is reported by its number, and doesn't stop the rest of the file from being checked.
6. The exit code is 0 only if no error was found.
7. An input that isn't a tree never makes or changes a file.
8. What `--out` saves is exactly what would have been printed.
9. A repeated or faulty declaration never changes what the header's other declarations mean.
10. A private copy has only the level 0 line and family links of a hidden record, and nothing else that's marked.
11. A private copy has no errors, and every person keeps their place in every family.
12. Apart from `1 NAME Private`, each line of a private copy is mine, unchanged, in order and under its original parent.
13. With `--private`, a tree that has errors gets no copy, and `--out` never replaces a file.
14. Dropping a tag never changes who is hidden, and never brings back a line that `--private` alone leaves out.
15. A private copy has no line of mine with a dropped tag, and nothing that was under one, unless rule 11 needs it.
16. An input that's reported as perhaps cut short never changes a file that already exists.
17. The rules on short years, blank deaths and partners with no record only take lines out of a private copy, and never bring one of mine back.

## Other rules
The owner has settled these:
- Without `--private`, a copy is printed even when there are errors. It mends layout alone, and keeps each faulty line in its place. The exit code says whether it's fit to share.
- A family with two HUSB lines, or two WIFE lines, gets a warning, and both links are checked.
- A FAMC under an event, such as an adoption, gets a warning if the family doesn't point back. So does one event that names several families.
- An extension tag that's declared as a family link is still one in a new place, such as under BAPM, anywhere in a person's or a family's record. It's treated as an event's FAMC is: a warning if the other record doesn't answer it, and never an answer itself.
- A CHIL that only an adoption's FAMC answers is an error. The child needs their own `1 FAMC` too.
- A readable level is always believed, with no guess. After `1 @I2@ INDI`, that person's lines count as the previous record's, and wrapped text such as `0 children` ends its record.
- An extension may put a standard structure anywhere. A tag that's declared as SEX passes at level 0, and one that's declared as DATE passes as a value of SEX.
- The VERS under GEDC is one line, so a CONT under it is an error on the VERS line. The VERS under the header's SOUR is free text.
- A misspelled id, as in `0 @i1@ INDI`, makes a file with no header a tree, so long as it has something between two @ signs. `0 @ $5 each` and `0 @I1 INDI` don't.
- A declaration that has a CONT or an id is an error, and is ignored if its tag has a sound declaration. Otherwise it still counts, so that its links are checked, and two such declarations of one tag can make it ambiguous.
- A marked line that a private copy can't do without stays, with nothing else under it, if it's a person's or a family's own link, or the header's HEAD, GEDC, VERS, SCHMA or TAG. Any other goes, and takes with it a parent that can't be without it, as an OBJE record can't be without a FILE.
- Inside an unfamiliar extension a RESN isn't checked, so there `privacy` in lower case is a mark, and so is any RESN that has a CONT.
- If `--drop` names a line that a private copy can't do without, rule 11 comes first, and it's treated as a marked line is. People, families and their own links stay, and so do the trailer and the header's HEAD, GEDC and VERS, with nothing else under them. So `--drop INDI` leaves each person bare and removes other pointers to them, and `--drop FAMC` removes an adoption's FAMC, but not a child's own. The header's SCHMA and TAG lines stay only if the tree needs a declaration for a record, an own link, a required line or a date, even one that's hidden. Any other line goes, and takes with it a parent that can't be without it, so `--drop NAME` removes each SUBM and REPO record.
- `--drop CONT` removes the whole of a line that has a CONT, with all that's under it, since half of a value would break rule 3.
- If _MEMO is declared as NOTE, `--drop _MEMO` removes only the _MEMO lines, while `--drop NOTE` removes both.

The rest:
- If two records share an id, that's an error, and pointers lead to the first.
- A pointer with a misspelled id, or with extra spaces before or after it, is an error, but is still followed. One that lacks an @ isn't followed.
- Nothing is reported as a missing child of a structure that has an unreadable line under it. A family link on such a line doesn't count, so its other end is reported as one-way.
- A line with no level ends no structure, unless it's plainly a mistyped one. With an id and a tag, as in `O @I2@ INDI`, it's taken to be at level 0, and with a number run into a tag, as in `1DEAT`, at that level.
- Several lines in a row that have no parent are one error, on the first of them.
- What's under a misplaced or misspelled tag is treated as it is in an unfamiliar extension.
- A layout warning is given once for the file, and a warning about an extension tag once for each parent tag, with a count of the other lines.
- A missing byte-order mark, or a missing line ending at the end of the file, is added with no warning.
- Years BCE are leap years as if the calendar's rule had always held, so 1 BCE is one.
- Without `--private`, `--out` may name the input, which is then replaced by its copy, unless it may have been cut short.
- For a tree that may have been cut short, as for a private copy, anything takes a name: a link that leads nowhere, a named pipe, or a device such as `/dev/stdout`.
- A file isn't text if it has a NUL byte, and begins with neither a byte-order mark nor a level of 0.
- A level's leading zeros are dropped only if it's below 10 and has a standard or an extension tag after it. Any other such line may be wrapped text, as `01097 Dresden` is, so it counts as unreadable and is copied as it is.
- If an extension tag is declared as several structures, it's a record at level 0, and otherwise the one that the standard has under that parent. If that leaves a choice, or one of them is unfamiliar and could be there too, it's a warning, and the tag is treated as unfamiliar, so it isn't a link.
- Two different URIs are two meanings, even if both are unfamiliar or both are standard values, such as enum-BIRTH and enum-ADOPTED. So a value or a word in a date that could be either gets that warning too.

With `--private`:
- A range's latest year is the later of its two, even if it runs backward. If either end is in an unfamiliar calendar, it isn't early.
- Leading zeros don't make a year long, so `0985` is never early.
- A BIRT date names each year that's written in it, in a standard calendar, with nothing added for ABT, CAL or EST. So `BEF 1950` and `BET 1900 AND 1950` name 1950. One such BIRT among several is enough.
- A death's PLAC or PHRASE is judged with its CONT lines, so it's blank only if they all are. Nothing under a blank PLAC makes it count, not even a MAP.
- Only a record at level 0 is a person or a family, and only the lines directly under it are its events, attributes and own links. A family that an adoption alone names doesn't have that child.
- An old child shows a family that lacks a partner's record even if the child is marked. An old partner doesn't show it.
- A tag that's declared as RESN, CONFIDENTIAL or PRIVACY counts as that even if it's ambiguous, and so does one that's declared as a dropped tag. No other ambiguous tag counts as anything. Where its place settles what a tag is, it counts only as that.
- A record whose own level 0 line points to a hidden person or a removed record goes too.
- The numbers in `people hidden: 1500 of 2000` have no commas.
- `--drop` takes the tags of GEDCOM 7.0, so CONC and other tags of older versions exit 2, even if an unfamiliar extension holds them.
- `--drop` looks only at a line's tag. A value that names the tag stays, as `NO MARR` and the tag's own declaration do.
