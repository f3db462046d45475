# Reviews

## 2027-01-06, of b16e596 (after `--drop`)
**No bug found.**

### What I tried
- 6,000 generated trees from test/grammar.txt, with marks, declared tags, unfamiliar extensions and cycles of records. Each had five private copies made, with up to five dropped tags. Every copy matched a separate model, had no errors, brought no line back and had the same report. The model let dropped SCHMA and TAG lines either stay or go.
- 20,000 damaged or cut copies of the full sample. None panicked, each copy came out the same when it was cleaned again, and none with errors got a private copy.
- Slips in `--drop` and `--private`. Saving in place, through links, to a folder and to a full device, and piping the program into itself.
- Edges of dates and other values, notes that look like GEDCOM, a file joined to another, and ambiguous declarations.
- Very wide, deep and repetitive files, which each took under 2 s, and 1,000,000 people, which took 5 s.

### For the owner to decide
Each of these follows the rules as they're written, but could hurt. I saw each one, with `--private 1920` in all but the last. The worst are first.

1. **A two-digit year shares the living, with no warning.** `1 BIRT`, `2 DATE 12 MAR 85` is the year 85. So that person is old and is copied whole, and so is their undated mother. Should such a year get a warning, or not count as early?
2. **A blank death or a reserved grave shares the living.** Someone born in 1990 is copied whole if they have `1 DEAT` with an empty `2 DATE` or `2 PLAC`. The only warning is that the line "says nothing". With `1 BURI`, `2 PLAC Reserved plot` there's no warning. Should an empty line count as a death?
3. **Only a BIRT date protects against a wrong link.** Someone with `1 CHR`, `2 DATE 1990` and no BIRT is copied whole if a child born in 1850 is linked to their family, even by a link that has `2 STAT DISPROVEN`. So is someone with a stray early date, if their birth is under an ambiguous tag. Should other late events count too?
4. **A drop can change what the remaining lines say, with no warning.** `--drop DATE` turns `1 NO MARR`, `2 DATE TO 1880` (not married by 1880) into `1 NO MARR` (never married). `--drop STAT` makes a disproven parent look like any other. Should a NO go with its DATE?
5. **A drop can miss what was meant, with no warning.** `--drop _MEMOS`, mistyped for `_MEMO`, shares every memo and exits with 0. `--drop NOTE` leaves SNOTE, and `--drop ADDR` leaves PHON and EMAIL. If _MEMO is declared as NOTE, `--drop _MEMO` leaves the NOTE lines, which is open in NOTES.md. Should the report say how many lines each tag matched?
6. **What's written elsewhere about a hidden person or family stays.**
   - A photograph or an extension record that points to a hidden person, and that nothing points to, loses only that pointer.
   - A dead child's own FAMC to a confidential family keeps its `2 PEDI ADOPTED` and its notes. A dead husband's FAMS keeps `2 NOTE Married Mary in 1990`.
   - A living person inside another's record, under a tag that's declared as record-INDI, is copied whole and isn't counted.
7. **Two odd declarations don't count as the standard's tags.** A declaration that's made by a tag declared as TAG isn't read, so a mark or a note that it declares stays, with a warning that the tag isn't declared. A tag that's declared as CONT is unfamiliar, so `--drop CONT` leaves it. I doubt that any real file has either.
8. **The last `--private` wins.** Adding `--private 2020` shares someone born in 1990, with no warning. Should a second year exit with 2?
9. **A letter that quotes a tree counts as one.** If it has a line `0 HEAD`, even indented, `letter -o tree.ged` replaces the tree with the letter, and exits with 1.
