# Notes

There are no open questions about the spec.

## Rules that must always hold
### Checking
- Every one-way family link is reported, with both records named, and a two-way link never is.
- Same-sex partners, single parents, adoptions and children with several families are never errors.
- A bad line is reported by its number, and doesn't stop the rest of the file from being checked.
- A repeated or faulty declaration never changes what the header's other declarations mean.
- The exit code is 0 only if no error was found.

### Copying and saving
- Dates, and all other values, come out just as they were written.
- A copy moves no line, so an extension stays under its original parent. Only a private copy loses lines, and the only line that it gains is `1 NAME Private`.
- What `--out` saves is exactly what would have been printed.
- Only the whole copy of a tree can replace a file. A private copy never does, and nor does a tree that's reported as perhaps cut short. An input that isn't a tree doesn't even make a new file.

### A private copy
- A tree that has errors gets no private copy.
- A private copy has no errors, and every person keeps their place in every family.
- A hidden record keeps only its level 0 line and its family links.
- Whatever is marked or has a dropped tag goes, with all that's under it, apart from the lines that a private copy can't do without, which are listed below.
- Dropping a tag never changes who is hidden, and never brings back a line that `--private` alone leaves out.

## Other rules
### Files and saving
- A file isn't text if it has a NUL byte, and begins with neither a byte-order mark nor a level of 0.
- A misspelled id, as in `0 @i1@ INDI`, makes a file with no header a tree, so long as it has something between two @ signs. `0 @ $5 each` and `0 @I1 INDI` don't.
- A missing byte-order mark, or a missing line ending at the end of the file, is added with no warning.
- `--out` may name the input, which is then replaced as any other file would be.
- For a copy that never replaces a file, anything takes a name: a link that leads nowhere, a named pipe, or a device such as `/dev/stdout`.

### Bad lines and the report
- A level's leading zeros are dropped only if it's below 10 and has a standard or an extension tag after it. Any other such line may be wrapped text, as `01097 Dresden` is, so it counts as unreadable and is copied as it is.
- A line with no level ends no structure, unless it's plainly a mistyped one. With an id and a tag, as in `O @I2@ INDI`, it's taken to be at level 0, and with a number run into a tag, as in `1DEAT`, at that level.
- Several lines in a row that have no parent are one error, on the first of them.
- Nothing is reported as a missing child of a structure that has an unreadable line under it. A family link on such a line doesn't count, so its other end is reported as one-way.
- What's under a misplaced or misspelled tag is treated as it is in an unfamiliar extension.
- A layout warning is given once for the file, and a warning about an extension tag once for each parent tag, with a count of the other lines.

### Pointers and family links
- If two records share an id, that's an error, and pointers lead to the first.
- A pointer with a misspelled id, or with extra spaces before or after it, is an error, but is still followed. One that lacks an @ isn't followed.
- If a family has two HUSB lines, or two WIFE lines, both links are checked.
- A FAMC under an event, such as an adoption, needs an answer but never is one. So a CHIL that only an adoption's FAMC answers is an error, and the child needs their own `1 FAMC` too.
- An extension tag that's declared as a family link is still one in a new place, such as under BAPM, anywhere in a person's or a family's record. It's treated as an event's FAMC is.

### Values
- The VERS under GEDC is one line, so a CONT under it is an error on the VERS line. The VERS under the header's SOUR is free text.
- Years BCE are leap years as if the calendar's rule had always held, so 1 BCE is one.

### Extensions
- An extension may put a standard structure anywhere. A tag that's declared as SEX passes at level 0, and one that's declared as DATE passes as a value of SEX.
- A declaration that has a CONT or an id is an error, and is ignored if its tag has a sound declaration. Otherwise it still counts, so that its links are checked, and two such declarations of one tag can make it ambiguous.
- If an extension tag is declared as several structures, it's a record at level 0, and otherwise the one that the standard has under that parent. If that leaves a choice, or one of them is unfamiliar and could be there too, the tag is ambiguous. It's then treated as unfamiliar, so it isn't a link.
- Two different URIs are two meanings, even if both are unfamiliar or both are standard values, such as enum-BIRTH and enum-ADOPTED. So a value or a word in a date that could be either is ambiguous too.

### Who is hidden
- Only a record at level 0 is a person or a family, and only the lines directly under it are its events, attributes and own links. A family that an adoption alone names doesn't have that child.
- A death's PLAC or PHRASE is judged with its CONT lines, so it's blank only if they all are. Nothing under a blank PLAC makes it count, not even a MAP.
- A French year is compared with YEAR after adding 1792, and a Hebrew one after taking away 3760. A year BCE is always early, and an empty date never is.
- A range's latest year is the later of its two, even if it runs backward. If either end is in an unfamiliar calendar, it isn't early.
- Leading zeros don't make a year long, so `0985` is never early. A date with a short year is still valid, and still shows a death.
- A BIRT date names each year that's written in it, in a standard calendar, with nothing added for ABT, CAL or EST. So `BEF 1950` and `BET 1900 AND 1950` name 1950. One such BIRT among several is enough.
- An old child shows a family that lacks a partner's record even if the child is marked. An old partner doesn't show it. Hiding such a family changes no person's record, and not the count of people hidden.
- The numbers in `people hidden: 1500 of 2000` have no commas.

### Marks and dropped tags
- Inside an unfamiliar extension a RESN isn't checked, so there `privacy` in lower case is a mark, and so is any RESN that has a CONT.
- A tag that's declared as RESN, CONFIDENTIAL or PRIVACY counts as that even if it's ambiguous, and so does one that's declared as a dropped tag. No other ambiguous tag counts as anything. Where its place settles what a tag is, it counts only as that.
- If _MEMO is declared as NOTE, `--drop _MEMO` removes only the _MEMO lines, while `--drop NOTE` removes both.
- `--drop` takes the tags of GEDCOM 7.0, so CONC and other tags of older versions exit 2, even if an unfamiliar extension holds them.
- `--drop` looks only at a line's tag. A value that names the tag stays, as `NO MARR` and the tag's own declaration do.

### What a private copy keeps
- A private copy can't do without its people and families, their own links, the trailer, and the header's HEAD, GEDC and VERS. If one of those is marked or dropped, it stays, with nothing else under it. So `--drop INDI` leaves each person bare and removes other pointers to them, and `--drop FAMC` removes an adoption's FAMC, but not a child's own.
- The header's SCHMA and TAG lines stay in the same way if they're marked. If they're dropped, they stay only if the tree needs a declaration for a record, an own link, a required line or a date, even one that's hidden.
- Any other line that's marked or dropped takes with it a parent that can't be without it. So an OBJE record goes with its only FILE, and `--drop NAME` removes each SUBM and REPO record.
- A record whose own level 0 line points to a hidden person or a removed record goes too.
