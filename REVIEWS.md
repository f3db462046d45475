# Reviews

## 2027-01-06, of beaae0a (a second look)
**No bug found.** The review below looked mostly at `--private` and `--drop`, so this one looked mostly at the checks and the report.

### What I tried
- 290,000 generated dates, times, ages and coordinates, against a separate grammar. Every verdict matched, and every value was copied unchanged. That grammar is from my memory of the standard, as is my reading of the program's tables, so neither replaces a comparison with its text.
- 3,000 trees with one-way and repeated links, mixed line endings, indentation, blank lines and look-alike links inside extensions. Each one-way link was reported on its line with both records, and there was no other error.
- Twelve kinds of damage to each line of the full sample, with two more faults further on. All three were always reported, and the copy kept the bad line. A cut at any byte was an error, unless it lost only the last line ending.
- Files with 300,000 findings, extension tags or declarations, and a date of 24 MB. Each took under 4 s.
- Input, output and report pipes that stall for 75 s, closed streams, named pipes, odd file names, and saving over a file that only its owner may read.

### For the owner to decide
These are new, and each follows the rules as they're written. I saw each one, with `--private 1920` in the first four. The worst are first.

1. **A living family's address is shared if the living partner has no record.** A family has a dead HUSB, `1 WIFE @VOID@` with `2 PHRASE Mary Hale`, and a child born in 2016. The child is hidden, but the wife's name, the marriage in 2015 and the family's RESI with its ADDR all stay. A family with no partners keeps its events and address too. Should such a family be hidden unless it's old?
2. **A slip in a standard URI turns its checks off, with no warning.** If _R is declared as `http://gedcom.io/terms/v7/RESN` (http for https), a dead person with `1 _R PRIVACY` is copied whole. If _F is declared as `https://gedcom.io/terms/v7/INDI-FAMS` (for FAMS), its one-way link isn't reported. The report says `0 errors, 0 warnings`. Should an unknown URI at gedcom.io get a warning?
3. **A mark can miss what was meant.** A dead person with `1 RESN _PRIVATE` is copied whole, with no warning if that value is declared. And if a confidential person has an ALIA to a second record of themselves, that record stays, less its ALIA back. Should an unfamiliar RESN value count as a mark, and should a mark follow ALIA?
4. **A Hebrew year without its thousands shares the living.** `2 DATE HEBREW 15 NSN 745`, a customary way to write 5745 (1985), is early, so someone born then is copied whole with no warning. Any answer to the two-digit year below should cover it.
5. **A tree that's cut short replaces a whole one.** `cut.ged -o good.ged` reports that the input may have been cut short and exits with 1, but good.ged is replaced by the five lines that were left. Should an input with no trailer be allowed to replace another file?
6. **An old file with no readable version is labeled as UTF-8.** One with `1 CHAR ANSI`, a Latin-1 name and no GEDC gets errors, but `old.ged -o old.ged` still puts UTF-8's byte-order mark before its unchanged bytes, so other programs may misread its accents. `2 VERS 5,5`, and `5.5.1` after two spaces, get a copy too. Should a file that isn't UTF-8 go without the mark?

## 2027-01-06, of b16e596 (after `--drop`)
**No bug found.**

### What I tried
- 6,000 generated trees from test/grammar.txt, with marks, declared tags, unfamiliar extensions and cycles of records. Each had five private copies made, with up to five dropped tags. Every copy matched a separate model, had no errors, brought no line back and had the same report. The model let dropped SCHMA and TAG lines either stay or go.
- 20,000 damaged or cut copies of the full sample. None panicked, each copy came out the same when it was cleaned again, and none with errors got a private copy.
- Slips in `--drop` and `--private`. Saving in place, through links, to a folder and to a full device, and piping the program into itself.
- Edges of dates and other values, notes that look like GEDCOM, a file joined to another, and ambiguous declarations.
- Very wide, deep and repetitive files, which each took under 2 s, and 1,000,000 people, which took 5 s.

### For the owner to decide
Each of these follows the rules as they're written, but could hurt. I saw each one, with `--private 1920` in all but the last. The worst are first.

1. **A two-digit year shares the living, with no warning.** `1 BIRT`, `2 DATE 12 MAR 85` is the year 85. So that person is old and is copied whole, and so is their undated mother. Should such a year get a warning, or not count as early?
2. **A blank death or a reserved grave shares the living.** Someone born in 1990 is copied whole if they have `1 DEAT` with an empty `2 DATE` or `2 PLAC`. The only warning is that the line "says nothing". With `1 BURI`, `2 PLAC Reserved plot` there's no warning. Should an empty line count as a death?
3. **Only a BIRT date protects against a wrong link.** Someone with `1 CHR`, `2 DATE 1990` and no BIRT is copied whole if a child born in 1850 is linked to their family, even by a link that has `2 STAT DISPROVEN`. So is someone with a stray early date, if their birth is under an ambiguous tag. Should other late events count too?
4. **A drop can change what the remaining lines say, with no warning.** `--drop DATE` turns `1 NO MARR`, `2 DATE TO 1880` (not married by 1880) into `1 NO MARR` (never married). `--drop STAT` makes a disproven parent look like any other. Should a NO go with its DATE?
5. **A drop can miss what was meant, with no warning.** `--drop _MEMOS`, mistyped for `_MEMO`, shares every memo and exits with 0. `--drop NOTE` leaves SNOTE, and `--drop ADDR` leaves PHON and EMAIL. If _MEMO is declared as NOTE, `--drop _MEMO` leaves the NOTE lines, which is open in NOTES.md. Should the report say how many lines each tag matched?
6. **What's written elsewhere about a hidden person or family stays.**
   - A photograph or an extension record that points to a hidden person, and that nothing points to, loses only that pointer.
   - A dead child's own FAMC to a confidential family keeps its `2 PEDI ADOPTED` and its notes. A dead husband's FAMS keeps `2 NOTE Married Mary in 1990`.
   - A living person inside another's record, under a tag that's declared as record-INDI, is copied whole and isn't counted.
7. **Two odd declarations don't count as the standard's tags.** A declaration that's made by a tag declared as TAG isn't read, so a mark or a note that it declares stays, with a warning that the tag isn't declared. A tag that's declared as CONT is unfamiliar, so `--drop CONT` leaves it. I doubt that any real file has either.
8. **The last `--private` wins.** Adding `--private 2020` shares someone born in 1990, with no warning. Should a second year exit with 2?
9. **A letter that quotes a tree counts as one.** If it has a line `0 HEAD`, even indented, `letter -o tree.ged` replaces the tree with the letter, and exits with 1.
