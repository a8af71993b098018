#!/bin/sh
# Tests the output and exit codes of the built program, $PROGRAM. It runs in an empty folder.
set -eu

# Runs a command, saves what it prints in the files out and err, and checks its exit code.
expect_exit() {
  expected_code=$1
  shift
  code=0
  "$@" > out 2> err || code=$?
  if [ "$code" != "$expected_code" ]; then
    echo "$*: expected exit code $expected_code, but got $code: $(cat err)"
    exit 1
  fi
}

expect_text() {
  grep -qF -- "$2" "$1" || { echo "expected '$2' in $1, but got: $(cat "$1")"; exit 1; }
}

printf 'a --> b\n' > in
expect_exit 0 "$PROGRAM" in -o saved.svg
expect_exit 0 "$PROGRAM" < in
expect_text out '</svg>'
diff saved.svg out

by_name() { "$PROGRAM" figure "$@"; }
by_link() { "$PROGRAM" soft "$@"; }
by_device() { "$PROGRAM" /dev/stdin "$@" < figure; }
redirected() { "$PROGRAM" "$@" < figure; }
writable() { "$PROGRAM" - "$@" <> figure; }
partly_read() { { read -r title; "$PROGRAM" "$@"; } < figure; }

# However the figure comes in, no name for it is written to, and any other file is.
printf 'Title\na --> b\n' | tee original > figure
ln -s figure soft
ln figure hard
for way in by_name by_link by_device redirected writable partly_read; do
  for name in figure ./figure "$PWD/figure" soft hard; do
    expect_exit 2 "$way" -o "$name"
    diff original "$name"
  done

  cp original other
  expect_exit 0 "$way" -o other
  expect_text other '</svg>'
done

cat in | expect_exit 0 "$PROGRAM" -o other
diff saved.svg other

# A device, such as a terminal, may be both read and written.
expect_exit 0 "$PROGRAM" -o /dev/null < /dev/null

# --beside saves outside the working folder too, and prints a name that isn't UTF-8 as it is.
mkdir here there
odd=$(printf 'caf\351')
cp in there/a.txt
cp in "there/$odd.txt"
(cd here && "$PROGRAM" --beside ../there/a.txt "$OLDPWD/there/$odd.txt") > out
printf '%s\n' ../there/a.svg "$PWD/there/$odd.svg" | cmp - out
diff saved.svg there/a.svg
diff saved.svg "there/$odd.svg"

# No link leads a picture to its own figure, or to another of the run.
for link in 'ln -sf' 'ln -f'; do
  $link figure figure.svg
  $link figure in.svg
  for figures in figure 'soft in' 'in hard'; do
    expect_exit 2 "$PROGRAM" --beside $figures
    expect_text err 'would replace a figure'
    diff original figure
    diff original in.svg
  done
done

# Nor does one lead two figures' pictures to one file, even one that isn't there yet.
cp in one.txt
cp original two.txt
expect_both_refused() {
  expect_exit 2 "$PROGRAM" --beside one.txt there/a.txt two.txt
  echo there/a.svg | cmp - out
  expect_text err 'one.txt: another figure'
  expect_text err 'two.txt: another figure'
}

ln -s "$PWD/there/../one.svg" two.svg
expect_both_refused
[ ! -e one.svg ]
echo old | tee one.svg > older
for link in 'ln -sf' 'ln -f'; do
  rm two.svg
  $link one.svg two.svg
  expect_both_refused
  diff older one.svg
  diff older two.svg
done

# Any other link is followed, and a pipe holds up nothing.
echo old > target
ln -sf target in.svg
rm figure.svg
mkfifo figure.svg
expect_exit 3 timeout 60 "$PROGRAM" --beside figure in
echo in.svg | cmp - out
diff saved.svg target

# The pictures are all saved even if their paths can't be printed.
rm there/*.svg
unlisted() { "$PROGRAM" --beside there/*.txt > /dev/full; }
expect_exit 3 unlisted
expect_text err 'there/a.txt: saved, but not listed'
diff saved.svg there/a.svg
diff saved.svg "there/$odd.svg"

printf '\377' > binary
expect_exit 1 "$PROGRAM" binary
expect_text err "line 1 isn't UTF-8"

expect_exit 2 "$PROGRAM" missing
expect_text err 'no such file or folder'

expect_exit 0 "$PROGRAM" --help
expect_text out usage
