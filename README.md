# gedcheck

gedcheck is a command to run on a GEDCOM 7.0 family tree before you share it. It reports the tree's problems by line, such as a child whose family doesn't point back, and prints a clean copy. It can also make a private copy, which leaves out the living.

## Checking a tree
Build the program, and give it a tree. The copy goes to standard output, and the report to standard error.

    stet build -o tmp/gedcheck
    tmp/gedcheck examples/family.ged > tmp/clean.ged

That tree has mistakes on purpose, so the report is:

    examples/family.ged:8: warning: _WEATHER under BIRT isn't declared in the header's SCHMA
    examples/family.ged:13: error: DATE can't be "29 FEB 1921": that month has no day 29
    examples/family.ged:17: warning: stray spaces or leading zeros, which the copy leaves out (and 1 more line)
    examples/family.ged:17: error: one-way link: INDI @I3@ has FAMC to FAM @F1@ (line 19), which has no CHIL back
    examples/family.ged: 2 errors, 2 warnings

`--out`, or `-o`, saves the copy, either whole or not at all, and `--check` only reports. With no file, the program reads standard input.

    tmp/gedcheck examples/family.ged -o tmp/clean.ged
    tmp/gedcheck --check < examples/family.ged

The exit code is 0 if there are no errors, 1 if there are, 2 for a wrong option or a file that can't be read, and 3 if the copy can't be saved. It doesn't show whether the report could be written: if standard error is full or closed, the report is lost and the code is the same.

## The copy
Without `--private`, the copy is the same lines in the same order, with a byte-order mark and LF endings, and without blank lines, indentation, a level's leading zeros or extra spaces before an id or a tag. No value is ever changed, so `ABT 1920` stays `ABT 1920`. A value begins one space after its tag, so `1 SEX  M` keeps both spaces, and is an error. **Errors aren't mended or dropped:** they're still in the copy, so share it once the exit code is 0.

A file gets one error and no copy if it's in UTF-16, if it isn't text, as a GEDZIP archive isn't, if its header names another major version, such as 5.5.1, or if it isn't a tree. A tree has a readable line at level 0 with the tag HEAD or with an id, which an empty file or a letter doesn't. When there's no copy, the file that `--out` names is neither made nor changed.

A tree with no `0 TRLR` is reported as perhaps cut short, and never replaces a file, even itself. If the name that `--out` gives is taken, it says `already exists` and exits with 3. Its copy can still be printed, or saved under a new name, with exit code 1. A tree that has only other errors does replace a file.

## A private copy
`--private YEAR` leaves out the details of everyone who isn't dead or dated before YEAR, and all that's marked as confidential. `--drop TAG` leaves out the lines with that tag too. The tree has to be free of errors.

    tmp/gedcheck examples/tree.ged --private 1920 > tmp/shared.ged
    tmp/gedcheck examples/tree.ged --private 1920 --drop NOTE --drop ADDR

Both commands hide Mary, who was born in 1960, and the second also drops the note on her father that names her. Her record becomes:

    0 @I2@ INDI
    1 NAME Private
    1 FAMC @F1@

YEAR is from 1 to 9999. The whole input is checked and judged by these rules, in which a tag that's declared as a standard one counts as that one. NOTES.md has the finer points.

- Anything is **marked** if a RESN directly under it lists CONFIDENTIAL or PRIVACY, even an unfamiliar extension.
- A person is **dead** if their DEAT, BURI or CREM has Y, a DATE or a PLAC. One that's empty, or only spaces and commas, doesn't count, except for an empty DATE whose PHRASE has more than that, such as `in infancy`.
- A date is **early** if its latest year is below YEAR, after adding 10 for ABT, CAL or EST. AFT, FROM without TO, and a date in an unfamiliar calendar never are. Nor is a date with any year that's written below 1000, unless that year is French or BCE, since `85` may mean 1985.
- A person is **old** if one of their events or attributes has an early DATE, or if they're a partner in a family that has such an event or attribute, or an old child. But nobody is old whose BIRT date names YEAR or later. Ordinances, NO and CHAN aren't events.
- A person is **hidden** if they're marked, or neither dead nor old.
- A family is **hidden** if it's marked or a partner is hidden. So is one with a `@VOID@` partner, or no partner at all, unless it has an early event or attribute, or an old child.

A hidden person keeps their level 0 line and their own FAMC and FAMS lines, and gains `1 NAME Private`. A hidden family keeps its level 0 line and its own HUSB, WIFE and CHIL lines. Nothing stays under those links, or under any family's link to a hidden person. Anything else goes, with all that's under it, if it's marked or points to a hidden person or a removed record. So does any other record that only removed lines lead to, such as a hidden person's photograph. A record that nothing pointed to stays. NOTES.md says what happens if a line that the file can't do without is marked.

The report ends with one more line, such as `examples/tree.ged: people hidden: 1 of 2`, even with `--check`. A tree with errors gets no private copy, and exit code 1. `--out` saves only a new file: if the name is taken, it says `already exists` and exits with 3.

`--drop TAG` also leaves out each line with that tag, at any level and even inside an unfamiliar extension, with all that's under it. So a source that only a dropped note cites goes too. Give it once for each tag, and remember that a shared note is an SNOTE and not a NOTE. A tag that's declared as a standard one goes under either name. The report and who is hidden stay the same, and a hidden person still gains `1 NAME Private`. TAG is one standard or extension tag, spelled as in a file. Anything else exits with 2, and so does `--drop` without `--private`.

A dropped tag never breaks the tree or cuts a value short. People, families, their own links and what the file needs of its header and trailer stay, with nothing else under them. Any other line takes with it a parent that can't be without it, so `--drop TYPE` removes each EVEN too, and `--drop CONT` removes the whole of each continued line. NOTES.md has the details.

**Read the copy before you share it.** The limits below say what it can still give away.

## What's checked
The program checks these parts of the standard:
- **Lines:** levels, tags, ids, `@@`, CONT, UTF-8 and banned characters.
- **Structures:** the header, the trailer and all seven kinds of record, with each tag's place, and which are required or can't be repeated.
- **Pointers:** each leads to a record of the right kind, or is `@VOID@`. FAMS and HUSB or WIFE answer each other, and so do FAMC and CHIL. Nobody's sex, or number of parents or families, comes into it.
- **Values:** dates in the Gregorian, Julian, Hebrew and French calendars, times, ages, names, numbers, coordinates and enumerations.
- **Extensions:** a tag has to be used as what the header's SCHMA declares it to be. One that's declared with the URI of a standard structure, calendar or month follows that one's rules, even as a family link. An unfamiliar one may hold anything, standard tags included, but its pointers have to lead somewhere. A tag that's declared with two different unfamiliar URIs is ambiguous, and is still treated as unfamiliar.

These are only warnings: layout that the copy mends; an empty structure; a range that runs backward; a later 7.x version; an extension tag that's undeclared, ambiguous, declared twice or standing in for a standard tag; two HUSB or two WIFE lines; an event that names several families, or one that doesn't list the child; and a one-way link that an extension has put in a new place.

After a bad line, checking goes on. A line with no level is passed over. If a line has a level but no tag, skips a level, or is mistyped as `0@I2@ INDI` is, checking resumes at the next line whose parent is known, and the lines between aren't checked. So mend such lines first, and run it again.

A readable level is always believed, even in `1 @I2@ INDI` or in wrapped text such as `0 children`. Such a line is an error, and the findings on links near it can be wrong or missing until it's mended.

## Limits
A private copy can share more, or less, than you meant:
- Ids and the text that stays aren't searched for names, so `@MARY_HALE@`, or a note on her dead father that names her, is still there.
- Notes under a shown person's link to a hidden family stay. So does a photograph that only points to a hidden person.
- A reserved grave with a PLAC counts as a death. So does a death's PLAC that has just a `?`, a tab or a no-break space, since only plain spaces and commas are blank.
- Only a BIRT date protects someone against a wrong link to an old family.
- `RESN _PRIVATE` isn't a mark, and a mark doesn't follow ALIA to a person's other record.
- People with no dates, or from before the year 1000, may be hidden though they're long dead.
- `--drop DATE` leaves `NO MARR` without its period, and `--drop STAT` makes a disproven parent look like any other.

Some slips aren't caught:
- A mistyped extension tag in `--drop`, or a mistyped standard URI in the header, gets no warning.
- The last of two `--private` options wins.
- The copy of a file that isn't UTF-8 still gets UTF-8's byte-order mark.
- A `0 TRLR` lets a tree replace a file even if it isn't at the end. So a letter that quotes both `0 HEAD` and `0 TRLR` can replace one, and so can two joined trees of which the second is cut short.

## What's left out
The program doesn't check these:
- GEDZIP archives, other versions of GEDCOM, and any extension's own rules. No URI is fetched.
- File paths, e-mail and web addresses, identifiers, HTML in notes, CROP's bounds and whether a place fits its FORM. Language tags, media types and URIs are checked only for their rough shape.
- Which Hebrew and French years are long, so a month is allowed its longest length. Dates in different calendars aren't compared.
- Most of the standard's recommendations, and its ban on cycles among sources, notes and media.
- Whether the tree is plausible, as when someone dies before their birth, is listed twice or is their own ancestor.

## What's proved
These hold for any input, on runs that finish. The next section names the jobs that they rely on and that are only tested.

- **The whole copy loses nothing.** It has each line that isn't blank, in order, with the same level, id, tag and value, and no other line. So no date changes, and no extension gets another parent. An unreadable line is kept byte for byte.
- **Every one-way family link is reported** on its own line, with both records named, if the line has a place in the tree and points to a record of the right kind. That covers FAMS, FAMC, HUSB, WIFE and CHIL, which get errors, and an event's FAMC, which gets a warning. The link check reports nothing else, whatever anyone's sex or number of parents or families.
- **A bad line is an error with its own number,** if it's unreadable or skips a level right after a structure's own line. Any later line other than CONT still gets its right place, if it's at level 0 or its parent has a place.
- **A file is refused only if it looks like another format:** it isn't a tree, isn't text, is in UTF-16 or has a VERS line whose major version isn't 7. The first three are always refused. A refused file gets an error, and nothing is saved.
- **A private copy is made only if no error was found.** It has the input's own lines, unchanged, in order and under their original parents, with `1 NAME Private` for each hidden person.
  - A marked person or family is hidden, and so is anyone born in YEAR or later who isn't dead. The dead are hidden only if they're marked. `--drop` has no say in who is hidden.
  - A family with a hidden partner is hidden. So is one with a `@VOID@` partner or none, unless it was found to be old.
  - Every person and family stays, with all their own links, and a hidden record keeps nothing else.
  - Apart from those, the trailer, and the header's HEAD, GEDC, VERS, SCHMA and TAG lines, whatever is marked or dropped goes, with all that's under it. So does whatever points to a hidden person or a removed record.
- **A private copy, or a tree with no trailer,** is saved only by the library's call for making a new file.
- **The command** checks all of its input, and passes each finding to standard error. Given valid options, and unless reading or writing fails, it exits with 0 if it found no errors and with 1 otherwise. What it prints as the copy, or hands over to be saved, is exactly the copy.

## What's only tested
- **The other checks** are only tested. That covers structures, dates and other values, extensions and their declarations, faulty pointers, misplaced CONT lines, mistyped levels and the header's version. It's also only tested that those checks go on after a bad line, that they never call a valid family an error, and that no other tag counts as a link.
- **Finding what a private copy's rules speak of** is only tested: marks, deaths, dates, pointers, a family's partners, who is old, what a declared tag stands for, and the lines that `--drop CONT` removes.
- **The rest of a private copy** is only tested: who else is hidden, that a record goes if only removed lines lead to it, that nothing more goes, that the copy has no errors, and the total of people. So is that `--drop` leaves the report the same and brings no line back, and when dropped declarations have to stay.
- **Saving** is only tested: that the file holds just the copy, even after a crash, and that making a new file never replaces one, even when two runs save at once.
- **The report's layout and order** are only tested. So are the meaning of the options, which trees are reported as cut short, and that wrapped text which passes for a line loses nothing but spaces.

The tests try each rule in test/grammar.txt, which has the standard's structures a second time, and compare generated trees with plain models. They also damage and mark each line of a full sample, drop each of its tags, and run trees of 100,000 people.

That a run never panics or runs out of memory isn't proved. The standard's tables and test/grammar.txt were both written from memory, and haven't been compared with its text or its sample files.
