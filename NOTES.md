# Notes

## Open questions about the spec
- **Is a copy printed when there are errors?** Yes. It mends layout alone, and keeps each faulty line in its place, since dropping or guessing would lose research. The exit code says whether it's fit to share.
- **Is a family with two HUSB lines, or two WIFE lines, an error?** The standard allows one of each, whatever the partners' sex, but the spec says that same-sex partners are never an error. So it's a warning, and both links are checked.
- **Must a family point back to a FAMC under an event, such as an adoption?** The standard doesn't ask for that. The spec wants every one-way link reported, and no adoption treated as an error, so it's a warning.

## Rules that must always hold
1. Every one-way family link is reported, with both records named, and a two-way link never is.
2. Same-sex partners, single parents, adoptions and children with several families are never errors.
3. My dates, and all my other values, come out just as I wrote them.
4. The copy loses no line and moves none, so an extension stays under its original parent.
5. A bad line is reported by its number, and doesn't stop the rest of the file from being checked.
6. The exit code is 0 only if no error was found.
