# gedcheck

Checks a GEDCOM 7.0 family tree, reports its problems by line, and prints a clean copy. Build it with `stet build -o tmp/gedcheck`.

    tmp/gedcheck examples/family.ged > tmp/clean.ged     # the report goes to standard error
    tmp/gedcheck examples/family.ged -o tmp/clean.ged    # save the copy, all or nothing
    tmp/gedcheck --check < examples/family.ged           # only report

The first of those reports:

    examples/family.ged:8: warning: _WEATHER under BIRT isn't declared in the header's SCHMA
    examples/family.ged:13: error: DATE can't be "29 FEB 1921": that month has no day 29
    examples/family.ged:17: warning: stray spaces or leading zeros, which the copy leaves out (and 1 more line)
    examples/family.ged:17: error: one-way link: INDI @I3@ has FAMC to FAM @F1@ (line 19), which has no CHIL back
    examples/family.ged: 2 errors, 2 warnings

The exit code is 0 if there are no errors, 1 if there are, 2 for a wrong option or a file that can't be read, and 3 if the copy can't be saved.

## The copy
The copy is the same lines in the same order, with a byte-order mark and LF endings, and without blank lines, indentation, a level's leading zeros or extra spaces before an id or a tag. No value is ever changed, so `ABT 1920` stays `ABT 1920`. A value begins one space after its tag, so `1 SEX  M` keeps both spaces, and is an error. **Errors aren't mended or dropped:** they're still in the copy, so share it once the exit code is 0. A file in UTF-16, or whose header names another major version such as 5.5.1, gets one error and no copy.

## What's checked
- **Lines:** levels, tags, ids, `@@`, CONT, UTF-8 and banned characters.
- **Structures:** the header, the trailer and all seven kinds of record, with each tag's place, and which are required or can't be repeated.
- **Pointers:** each leads to a record of the right kind, or is `@VOID@`. FAMS and HUSB or WIFE answer each other, and so do FAMC and CHIL. Nobody's sex, or number of parents or families, comes into it.
- **Values:** dates in the Gregorian, Julian, Hebrew and French calendars, times, ages, names, numbers, coordinates and enumerations.
- **Extensions:** a tag has to be used as what the header's SCHMA declares it to be. One that's declared with the URI of a standard structure, calendar or month follows that one's rules, even as a family link. An unfamiliar one may hold anything, standard tags included, but its pointers have to lead somewhere.

These are only warnings: layout that the copy mends; an empty structure; a range that runs backward; a later 7.x version; an extension tag that's undeclared, ambiguous, declared twice or standing in for a standard tag; two HUSB or two WIFE lines; an event that names several families, or one that doesn't list the child; and a one-way link that an extension has put in a new place.

After a bad line, checking goes on. A line with no level is passed over. If a line has a level but no tag, or skips a level, the lines under it aren't checked, since their parent isn't known. So mend such lines first, and run it again.

## What's left out
- GEDZIP archives, other versions of GEDCOM, and any extension's own rules. No URI is fetched.
- File paths, e-mail and web addresses, identifiers, HTML in notes, CROP's bounds and whether a place fits its FORM. Language tags, media types and URIs are checked only for their rough shape.
- Which Hebrew and French years are long, so a month is allowed its longest length. Dates in different calendars aren't compared.
- Most of the standard's recommendations, and its ban on cycles among sources, notes and media.
- Whether the tree is plausible, as when someone dies before their birth, is listed twice or is their own ancestor.

## What's proved, and what's tested
Proved:
- Of the family links that were found, the one-way ones are exactly those that the other record doesn't answer, and each gets a finding on its own line. Finding the links, and naming both records in the message, are only tested.
- Each line that isn't blank is read in order, and the copy has one line for each line that was read. A line's tag and value are the same bytes that ended it in the file, and an unreadable line is kept whole. Splitting the file into lines, finding where a line's tag starts, and keeping its level and id are only tested.
- A run on a file exits with 0 only if its report has no errors.

The rest is only tested. That includes generated families against a plain model, damage to each line of a full sample, a crash while saving, and a tree of 100,000 people, which takes about half a second and 220 MB. The standard's tables were written from memory, and haven't been compared with its text or its sample files.
