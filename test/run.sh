#!/bin/sh
# Tests how the built program, $PROGRAM, treats real files and folders. It runs in an empty folder.
set -eu

# Runs a command, saves what it prints in the file printed, and checks its exit code.
expect_exit() {
  expected_code=$1
  shift
  code=0
  "$@" > printed 2>&1 || code=$?
  if [ "$code" != "$expected_code" ]; then
    echo "$*: expected exit code $expected_code, but got $code: $(cat printed)"
    exit 1
  fi
}

expect_text() {
  grep -qF -- "$2" "$1" || { echo "expected '$2' in $1, but got: $(cat "$1")"; exit 1; }
}

# The comment is in Latin-1.
printf '# d\351riv\351e\naccuracy 2\naxis x: 9 points, spacing 1, fixed\nfield u, v\nv = du/dx\n' > slope
mkdir empty
for folder in out out out/ empty; do
  expect_exit 0 "$PROGRAM" slope -o $folder
  expect_text $folder/stencils.csv x,1,0,0,2,0,-3,2
done

expect_exit 3 "$PROGRAM" slope -o .
expect_text printed "won't replace"
test -f slope

mkdir paper
echo mine > paper/appendix.tex
expect_exit 3 "$PROGRAM" slope -o paper
expect_text paper/appendix.tex mine

# Having a run's names isn't enough, and nor is a list of checksums that no run wrote.
echo mine > paper/stencils.csv
expect_exit 3 "$PROGRAM" slope -o paper
(cd paper && sha256sum appendix.tex stencils.csv > .stencilgen)
expect_exit 3 "$PROGRAM" slope -o paper
expect_text paper/appendix.tex mine
expect_text paper/stencils.csv mine

# The record has each file's true checksum. A file that has gone is written again, but a link in its
# place is the user's.
expect_exit 0 sh -c 'cd out && sha256sum -c .stencilgen'
[ "$(grep -c ': OK$' printed)" = 4 ]
mv out/formulas.c kept.c
ln -s ../kept.c out/formulas.c
expect_exit 3 "$PROGRAM" slope -o out
rm out/formulas.c
expect_exit 0 "$PROGRAM" slope -o out
cmp kept.c out/formulas.c

mkdir -p nested/stencils.csv
expect_exit 3 "$PROGRAM" slope -o nested

expect_exit 2 "$PROGRAM" missing -o out
expect_text printed 'no such file or folder'

expect_exit 0 "$PROGRAM" --help
expect_text printed usage
