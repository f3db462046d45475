# gedcheck

Checks a GEDCOM 7.0 family tree, reports its problems by line, and prints a clean copy.
