#!/bin/sh
# Tests the output and exit codes of the built program, $PROGRAM. It runs in an empty folder.
set -eu

# Runs a command, saves what it prints in the files out and err, and checks its exit code.
expect_exit() {
  expected_code=$1
  shift
  code=0
  "$@" > out 2> err || code=$?
  if [ "$code" != "$expected_code" ]; then
    echo "$*: expected exit code $expected_code, but got $code: $(cat err)"
    exit 1
  fi
}

expect_text() {
  grep -qF -- "$2" "$1" || { echo "expected '$2' in $1, but got: $(cat "$1")"; exit 1; }
}

# Checks that nobody but the owner has any access to each of the paths.
expect_private() {
  for path in "$@"; do
    case $(ls -ld "$path") in
      ????------*) ;;
      *) echo "expected $path to be private, but got: $(ls -ld "$path")"; exit 1 ;;
    esac
  done
}

# A strict umask would hide a result that the program itself leaves open.
umask 000

cat > lists.csv <<END
building,position,member,name,joined
Engen,1,1,Ann,2020-01-01
Engen,2,2,Bo,2019-01-01
Havnen,1,2,Bo,2019-01-01
Havnen,2,1,Ann,2020-01-01
END
expect_exit 0 "$PROGRAM" lists.csv --date 2027-02-01 --out result
expect_text result/ranks.csv '1,2,Bo,2953,no,1'
expect_text result/reversals.csv 'Engen,1,Ann,2,Bo,1'
expect_private result result/* result/statements/*

# A folder that was made beforehand may be left open to others, but all that's in it is private.
mkdir -m 777 open
expect_exit 0 "$PROGRAM" lists.csv --date 2027-02-01 --out open
expect_private open/* open/statements/*

expect_exit 1 "$PROGRAM" lists.csv --date 2019-02-01 --out early
expect_text err 'lists.csv:2: joined is after the changeover'
test ! -e early

printf 'building\nEngen\n' > buildings.csv
expect_exit 1 "$PROGRAM" lists.csv --buildings buildings.csv --date 2027-02-01 --out listed
expect_text err 'lists.csv:4: building "Havnen"'
test ! -e listed

echo Havnen >> buildings.csv
expect_exit 0 "$PROGRAM" lists.csv --buildings buildings.csv --date 2027-02-01 --out listed
diff -r result listed

printf 'member,building\n1,Engen\n' > promises.csv
expect_exit 0 "$PROGRAM" lists.csv --promises promises.csv --front 1 --date 2027-02-01 --out protected
expect_text out 'Protected places: 1 kept, 1 gave way.'
expect_text protected/protections.csv '2,Havnen,1,2,front,no'
expect_private protected protected/*

echo 2,Havnen >> promises.csv
expect_exit 1 "$PROGRAM" lists.csv --promises promises.csv --date 2027-02-01 --out clash
expect_text err 'promises.csv:3: member 2 must stay ahead of member 1 in Havnen'
test ! -e clash

# A file that's given twice repeats every row, and dropping those leaves the same result.
expect_exit 0 "$PROGRAM" --drop-repeats lists.csv lists.csv --date 2027-02-01 --out twice
expect_text out 'Repeated rows dropped: 4.'
expect_text err 'lists.csv:5: dropped a repeated row of member 1 for Havnen'
diff -r result twice

expect_exit 2 "$PROGRAM" missing --date 2027-02-01 --out other
expect_text err 'no such file or folder'

expect_exit 0 "$PROGRAM" --help
expect_text out usage

# Warnings that can't be written stop the run, but one that has none to give isn't affected.
without_stderr() { "$@" 2> /dev/full; }
expect_exit 3 without_stderr "$PROGRAM" --drop-repeats lists.csv lists.csv --date 2027-02-01 --out lost
printf 'building,position,member,name,joined\nÅen,1,1,Anne,2020-01-01\n' > renamed.csv
expect_exit 3 without_stderr "$PROGRAM" lists.csv renamed.csv --date 2027-02-01 --out lost
test ! -e lost && test ! -e .partial-tree-of-lost && test ! -s out || exit 1
expect_exit 0 without_stderr "$PROGRAM" --drop-repeats lists.csv --date 2027-02-01 --out quiet
diff -r result quiet

# If only the summary can't be printed, the result is whole.
without_stdout() { "$@" > /dev/full; }
expect_exit 101 without_stdout "$PROGRAM" lists.csv --date 2027-02-01 --out unsaid
diff -r result unsaid

# A file's name can't send the terminal a code through a warning.
odd_name=$(printf 'a\033[8m')
cp lists.csv "$odd_name"
expect_exit 0 "$PROGRAM" --drop-repeats lists.csv "$odd_name" --date 2027-02-01 --out escaped
expect_text err 'warning: a\x1b[8m:2: dropped'
