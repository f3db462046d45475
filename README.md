# gedcheck

Checks a GEDCOM 7.0 family tree, reports its problems by line, and prints a clean copy. Build it with `stet build -o tmp/gedcheck`.

    tmp/gedcheck examples/family.ged > tmp/clean.ged     # the report goes to standard error
    tmp/gedcheck examples/family.ged -o tmp/clean.ged    # save the copy, all or nothing
    tmp/gedcheck --check < examples/family.ged           # only report
    tmp/gedcheck tree.ged --private 1920 -o shared.ged   # leave out the living
    tmp/gedcheck tree.ged --private 1920 --drop NOTE --drop ADDR   # and notes and addresses too

The first of those reports:

    examples/family.ged:8: warning: _WEATHER under BIRT isn't declared in the header's SCHMA
    examples/family.ged:13: error: DATE can't be "29 FEB 1921": that month has no day 29
    examples/family.ged:17: warning: stray spaces or leading zeros, which the copy leaves out (and 1 more line)
    examples/family.ged:17: error: one-way link: INDI @I3@ has FAMC to FAM @F1@ (line 19), which has no CHIL back
    examples/family.ged: 2 errors, 2 warnings

The exit code is 0 if there are no errors, 1 if there are, 2 for a wrong option or a file that can't be read, and 3 if the copy can't be saved. It doesn't show whether the report could be written: if standard error is full or closed, the report is lost and the code is the same.

## The copy
Without `--private`, the copy is the same lines in the same order, with a byte-order mark and LF endings, and without blank lines, indentation, a level's leading zeros or extra spaces before an id or a tag. No value is ever changed, so `ABT 1920` stays `ABT 1920`. A value begins one space after its tag, so `1 SEX  M` keeps both spaces, and is an error. **Errors aren't mended or dropped:** they're still in the copy, so share it once the exit code is 0.

A file gets one error and no copy if it's in UTF-16, if it isn't text, as a GEDZIP archive isn't, if its header names another major version, such as 5.5.1, or if it isn't a tree. A tree has a readable line at level 0 with the tag HEAD or with an id, which an empty file or a letter doesn't. When there's no copy, the file that `--out` names is neither made nor changed.

A tree with no `0 TRLR` is reported as perhaps cut short, and never replaces a file, even itself. If the name that `--out` gives is taken, it says `already exists` and exits with 3. Its copy can still be printed, or saved under a new name, with exit code 1. A tree that has only other errors does replace a file.

## A private copy
`--private YEAR`, with a YEAR from 1 to 9999, leaves out the living and all that's marked. Only this option lets a copy lose lines. The whole input is checked and judged, and a tag that's declared as a standard one counts as that one.

- Anything is **marked** if a RESN directly under it lists CONFIDENTIAL or PRIVACY, even an unfamiliar extension.
- A person is **dead** if their DEAT, BURI or CREM has Y, a DATE or a PLAC. One that's empty, or only spaces and commas, doesn't count, except for an empty DATE whose PHRASE has more than that, such as `in infancy`.
- A date is **early** if its latest year is below YEAR, after adding 10 for ABT, CAL or EST, adding 1792 to a French year and taking 3760 from a Hebrew one. A year BCE always is. AFT, FROM without TO, an empty date and an unfamiliar calendar never are. Nor is a date with any year that's written below 1000, unless that year is French or BCE, since `85` may mean 1985. Such a date is still valid, and still shows a death.
- A person is **old** if one of their events or attributes has an early DATE, or if they're a partner in a family that has such an event or attribute, or an old child. But nobody is old whose BIRT date names YEAR or later. Ordinances, NO and CHAN aren't events.
- A person is **hidden** if they're marked, or neither dead nor old.
- A family is **hidden** if it's marked or a partner is hidden. So is one with a `@VOID@` partner, or no partner at all, unless it has an early event or attribute, or an old child. That changes no person's record, and not the count of people hidden.

A hidden person keeps their level 0 line and their own FAMC and FAMS lines, and gains `1 NAME Private`. A hidden family keeps its level 0 line and its own HUSB, WIFE and CHIL lines. Nothing stays under those links, or under any family's link to a hidden person. Anything else goes, with all that's under it, if it's marked or points to a hidden person or a removed record. So does any other record that only removed lines lead to, such as a hidden person's photograph. A record that nothing pointed to stays. NOTES.md says what happens if a line that the file can't do without is marked.

The report ends with one more line, such as `tree.ged: people hidden: 2 of 5`, even with `--check`. A tree with errors gets no private copy, and exit code 1. `--out` saves only a new file: if the name is taken, it says `already exists` and exits with 3.

`--drop TAG` also leaves out each line with that tag, at any level and even inside an unfamiliar extension, with all that's under it. So a source that only a dropped note cites goes too. Give it once for each tag, and remember that a shared note is an SNOTE and not a NOTE. A tag that's declared as a standard one goes under either name. The report and who is hidden stay the same, and a hidden person still gains `1 NAME Private`. TAG is one standard or extension tag, spelled as in a file. Anything else exits with 2, and so does `--drop` without `--private`.

A dropped tag never breaks the tree or cuts a value short. People, families, their own links and what the file needs of its header and trailer stay, with nothing else under them. Any other line takes with it a parent that can't be without it, so `--drop TYPE` removes each EVEN too, and `--drop CONT` removes the whole of each continued line. NOTES.md has the details.

**Read the copy before you share it.** Ids and the text that stays aren't searched for names, so `@MARY_HALE@`, or a note on her dead father that names her, is still there unless its tag is dropped. A reserved grave with a PLAC still counts as a death, so its owner is copied whole. And people with no dates, or from before the year 1000, may be hidden though they're long dead.

## What's checked
- **Lines:** levels, tags, ids, `@@`, CONT, UTF-8 and banned characters.
- **Structures:** the header, the trailer and all seven kinds of record, with each tag's place, and which are required or can't be repeated.
- **Pointers:** each leads to a record of the right kind, or is `@VOID@`. FAMS and HUSB or WIFE answer each other, and so do FAMC and CHIL. Nobody's sex, or number of parents or families, comes into it.
- **Values:** dates in the Gregorian, Julian, Hebrew and French calendars, times, ages, names, numbers, coordinates and enumerations.
- **Extensions:** a tag has to be used as what the header's SCHMA declares it to be. One that's declared with the URI of a standard structure, calendar or month follows that one's rules, even as a family link. An unfamiliar one may hold anything, standard tags included, but its pointers have to lead somewhere. A tag that's declared with two different unfamiliar URIs is ambiguous, and is still treated as unfamiliar.

These are only warnings: layout that the copy mends; an empty structure; a range that runs backward; a later 7.x version; an extension tag that's undeclared, ambiguous, declared twice or standing in for a standard tag; two HUSB or two WIFE lines; an event that names several families, or one that doesn't list the child; and a one-way link that an extension has put in a new place.

After a bad line, checking goes on. A line with no level is passed over. If a line has a level but no tag, skips a level, or is mistyped as `0@I2@ INDI` is, checking resumes at the next line whose parent is known, and the lines between aren't checked. So mend such lines first, and run it again.

A readable level is always believed, even in `1 @I2@ INDI` or in wrapped text such as `0 children`. Such a line is an error, and the findings on links near it can be wrong or missing until it's mended.

## Limits
- Only plain spaces and commas are blank, so a death's PLAC that has just a `?`, a tab or a no-break space makes someone dead.
- A `0 TRLR` anywhere in a tree lets it replace a file. So a letter that quotes both `0 HEAD` and `0 TRLR` can, and so can two joined trees of which the second is cut short.

## What's left out
- GEDZIP archives, other versions of GEDCOM, and any extension's own rules. No URI is fetched.
- File paths, e-mail and web addresses, identifiers, HTML in notes, CROP's bounds and whether a place fits its FORM. Language tags, media types and URIs are checked only for their rough shape.
- Which Hebrew and French years are long, so a month is allowed its longest length. Dates in different calendars aren't compared.
- Most of the standard's recommendations, and its ban on cycles among sources, notes and media.
- Whether the tree is plausible, as when someone dies before their birth, is listed twice or is their own ancestor.

## What's proved, and what's tested
These are proved for any input, on runs that finish. That a run never panics or runs out of memory isn't proved.

- **The copy,** without `--private`, has each line that isn't blank, in order, and no others. Read again, each has the same level, id, tag and value, so no date changes and no extension gets another parent. An unreadable line is kept byte for byte. src/syntax.stet says what a line is, apart from the code. Wrapped text that begins with a number can pass for a line, and that it then loses nothing but spaces is only tested.
- **One-way links.** Each link between a person and a family that the other record doesn't answer gets a finding on its own line, which names both records. It's an error for a record's own link, and otherwise a warning. The link check reports nothing else, whatever anyone's sex or number of parents or families. FAMS, FAMC, HUSB, WIFE and CHIL are all proved to count, and so is FAMC under BIRT, CHR, ADOP or SLGC.
  - This covers lines that have a place in the tree, and pointers that lead to a record of the right kind. Reporting other pointers, and following misspelled ones, are only tested.
  - That no other standard tag counts as a link is only tested, and so is reading what the header declares an extension tag to be, even among repeated or faulty declarations.
- **Bad lines.** Each unreadable line is an error with its own number. So is a line that skips a level right after a structure's own line. Whatever came before it, a line other than CONT has a place in the tree if it's at level 0 or its parent has one, and it's under the parent that the levels give it. It's only tested that a misplaced CONT, or a line under a CONT, is an error. So are guessing a mistyped line's level, and that the checks other than links go on after a bad line.
- **Only another format is refused:** a file gets no copy if it isn't a tree, begins as UTF-16 does, or has a NUL byte and doesn't begin as a tree does. Any other file gets a copy, unless it has a VERS line whose major version isn't 7, or has errors and `--private` is given. A file that gets no copy always gets an error. It's only tested that another version in the header is refused, and that no other VERS line counts.
- **A private copy** is made only if no error was found. It's printed from the input's own lines, unchanged and in order, with `1 NAME Private` for each hidden person. Whatever stays has its original parent.
  - Every person and family stays, with all their own links. A hidden record keeps nothing else.
  - Whatever is marked or has a dropped tag goes, with all that's under it. So does whatever points to a hidden person or a removed record. The only exceptions are people, families, their own links, the trailer, and the header's HEAD, GEDC, VERS, SCHMA and TAG lines.
  - A marked person or family is hidden. So is anyone born in YEAR or later who isn't dead. The dead are hidden only if they're marked.
  - A family with a hidden partner is hidden. So is one with a `@VOID@` partner or none, unless it was found to be old.
  - `--drop` has no say in who is hidden, or in how many are counted as hidden. All of the above holds whatever is dropped.
  - With `--out`, the copy goes only to the library function that saves a new file. That this never replaces a file is tested, even when two runs save at once.

  Those rules are proved for what the program finds in the tree. **Finding it is only tested:** marks, deaths, dates, pointers, a family's partners, what a declared or ambiguous tag stands for, and the lines that `--drop CONT` removes. These are only tested too:
  - Who else is hidden, such as someone with no dates, which families are old, and that no other family is hidden.
  - That a record goes if only removed lines lead to it, as a hidden person's photograph does.
  - That nothing more goes than the rules say, that the copy has no errors, and the total of people.
  - That `--drop` leaves the report the same and brings no line back, and when dropped SCHMA and TAG lines have to stay.

  The tests compare generated trees against a plain model. They also mark each line of a full sample in turn, and drop each of its tags.
- **An input that isn't a tree** never makes or changes a file.
- **A tree that's cut short,** so that no line at level 0 is a TRLR, goes with `--out` only to the library function that saves a new file. That this never replaces a file is only tested, and so is that just those trees are reported as cut short.
- **The command,** given valid options, checks all of the named file or of standard input, and passes each finding to standard error. Unless it can't read the input or write the copy, it exits with 0 if it found no errors and with 1 if it found any. With 0 or 1, and neither `--check` nor `--out`, standard output is exactly the copy, if there is one. With `--out`, the whole copy, however long, is handed to the library function that saves the file. That the file then holds just the copy is only tested, and so are how a finding is laid out, the order of the findings, and the meaning of the options.

**That a valid family is never an error is only tested,** apart from its links. test/grammar.txt has the standard's structures a second time, and the tests try each of its rules: once, twice, left out if it's required, and with valid and invalid values. They also compare generated families, with every kind of link, against a plain model.

The rest is only tested too. That includes dates and other values, extensions, damage to each line of a full sample, a crash while saving, and a tree of 100,000 people, which takes about half a second and 220 MB. The standard's tables and test/grammar.txt were both written from memory, and haven't been compared with its text or its sample files.
