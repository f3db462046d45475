#!/bin/sh
# Runs the built program on files that are long, wide, deep and full of errors.
set -e

# Puts standard input between a header and a trailer, in the file that's named.
tree() {
  { printf '\357\273\2770 HEAD\n1 GEDC\n2 VERS 7.0\n'; cat; echo '0 TRLR'; } > "$1"
}

# Each file is laid out cleanly already, so its copy has to be the same, printed or saved.
expect_summary() {
  code=0
  "$PROGRAM" "$1" > out 2> err || code=$?
  [ "$code $(tail -n 1 err)" = "$2 $1: $3" ] || { echo "exit code $code: $(tail -n 1 err)"; exit 1; }
  cmp "$1" out

  code=0
  "$PROGRAM" "$1" -o saved 2> err || code=$?
  [ "$code" = "$2" ] || { echo "exit code $code with -o: $(tail -n 1 err)"; exit 1; }
  cmp out saved
}

awk 'BEGIN { for (i = 1; i <= 100000; i++) {
  print "0 @I" i "@ INDI\n1 NAME Ann /Ng/\n1 BIRT\n2 DATE ABT 1900\n1 FAMS @F" i "@\n1 FAMC @F" i - 1 "@"
  print "0 @F" i "@ FAM\n1 WIFE @I" i "@\n1 CHIL @I" i + 1 "@"
} }' | tree long.ged
expect_summary long.ged 1 '2 errors, 0 warnings'  # The two ends of the chain lead nowhere.

awk 'BEGIN {
  print "0 @F1@ FAM"
  for (i = 1; i <= 100000; i++) print "1 CHIL @I" i "@"
  for (i = 1; i <= 100000; i++) print "0 @I" i "@ INDI\n1 SEX U"
}' | tree wide.ged
expect_summary wide.ged 1 '100,000 errors, 0 warnings'

awk 'BEGIN { for (i = 0; i < 200000; i++) print i " _X @VOID@" }' | tree deep.ged
expect_summary deep.ged 0 '0 errors, 2 warnings'

# The private copy of the first file has to be the second, printed or saved. Any words after the
# count of hidden people are options.
expect_private() {
  file=$1 expected=$2 hidden=$3
  shift 3
  "$PROGRAM" --private 1920 "$@" "$file" > out 2> err
  [ "$(tail -n 1 err)" = "$file: people hidden: $hidden" ] || { tail -n 1 err; exit 1; }
  cmp "$expected" out
  "$PROGRAM" --private 1920 "$@" "$file" -o "private.$file" 2> err
  cmp out "private.$file"
}

# One date makes 50,000 generations above it old, and none of those below.
generations() {
  awk -v is_private="$1" 'BEGIN { for (i = 1; i <= 100000; i++) {
    print "0 @I" i "@ INDI\n1 NAME " (is_private && i > 50000 ? "Private" : "Ann /Ng/")
    if (i == 50000) print "1 BIRT\n2 DATE ABT 1900"
    print "1 FAMS @F" i "@\n1 FAMC " (i > 1 ? "@F" i - 1 "@" : "@VOID@")
    print "0 @F" i "@ FAM\n1 WIFE @I" i "@\n1 CHIL " (i < 100000 ? "@I" i + 1 "@" : "@VOID@")
  } }'
}
generations 0 | tree generations.ged
generations 1 | tree expected
expect_private generations.ged expected '50000 of 100000'

# A hidden person has many lines and a deep one, and long chains of records lead to and from them.
awk 'BEGIN {
  print "0 @I1@ INDI\n1 SNOTE @N1@"
  for (i = 1; i <= 100000; i++) print "1 CENS\n2 DATE 1950"
  for (i = 1; i <= 100000; i++) print i " _X @VOID@"
  for (i = 1; i <= 100000; i++) {
    print "0 @N" i "@ SNOTE Text\n1 _NEXT @N" i % 100000 + 1 "@"
    print "0 @X" i "@ _LINK " (i < 100000 ? "@X" i + 1 "@" : "@I1@")
  }
}' | tree chains.ged
printf '0 @I1@ INDI\n1 NAME Private\n' | tree expected
expect_private chains.ged expected '1 of 1'

# Each person's note cites a source of its own, and the last person has a deep dropped line.
noted() {
  awk -v is_whole="$1" 'BEGIN {
    if (is_whole) print "1 SCHMA\n2 TAG _X https://example.org/x"
    for (i = 1; i <= 100000; i++) {
      if (is_whole) print "0 @S" i "@ SOUR\n1 TITL Letter"
      print "0 @I" i "@ INDI\n1 DEAT Y"
      if (is_whole) print "1 NOTE Ask Mary\n2 CONT about it.\n2 SOUR @S" i "@"
    }
    if (is_whole) for (i = 1; i <= 100000; i++) print i (i == 1 ? " _X" : " _Y") " @VOID@"
  }'
}
noted 1 | tree noted.ged
noted 0 | tree expected
expect_private noted.ged expected '0 of 100000' --drop NOTE --drop _X --drop SCHMA

# The value of many marks has many declarations, and only the last makes it secret.
declared() {
  awk -v is_whole="$1" 'BEGIN {
    print "1 SCHMA"
    for (i = 1; i <= 100000; i++) print "2 TAG _X https://example.org/" i
    print "2 TAG _X https://gedcom.io/terms/v7/enum-PRIVACY\n0 @I1@ INDI\n1 DEAT Y"
    if (is_whole) for (i = 1; i <= 100000; i++) print "1 _MILT\n2 RESN _X"
  }'
}
declared 1 | tree declared.ged
declared 0 | tree expected
expect_private declared.ged expected '0 of 1'
