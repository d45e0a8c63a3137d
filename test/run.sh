#!/bin/sh
# Runs the built program, $PROGRAM, on the example. It starts in an empty folder.
set -eu
example="$(dirname "$0")/../examples/living-room.txt"

"$PROGRAM" "$example" a > first
"$PROGRAM" "$example" b > second
cmp first second
diff -r a b
grep -q '^9 frames in a group' first
test "$(grep -cE ' (nail|stud|ANCHOR)$' first)" = 11

# Both of Old pier's anchors may hit wood.
test "$(cat a/sheet-*.svg | grep -c '>may hit wood<')" = 2

# Correcting the wire of Dunes moves its mark, so all 14 drawings get a new code.
sed 's/^wire length = 12$/wire length = 13/' "$example" > corrected
"$PROGRAM" corrected c > third
test "$(cat a/*.svg c/*.svg | grep -oE '>Plan [0-9A-F]{6}<' | uniq -c | grep -c '^ *14 ')" = 2

# With no obstacles, sets or pins, a job's drawings are the ones that earlier versions saved.
sed '/^\[obstacle/,/^$/d' "$example" > bare
"$PROGRAM" bare c > fourth
grep -q '>Plan F07EBB<' c/preview.svg

# The example's code changes only if its drawings do.
grep -q '>Plan BF1BD9<' a/preview.svg

# Whatever the seed, the hallway's pin holds, and its triptych is one gap apart and in order.
for seed in $(seq 20); do
  "$PROGRAM" "$(dirname "$example")/hallway.txt" d --seed "$seed" --tries 20 > hallway
  grep -qE ' Lighthouse +52 +56 ' hallway
  awk '{ left[$2] = $3 }
    END { exit !(left["Noon"] == left["Morning"] + 14 && left["Evening"] == left["Noon"] + 22) }' hallway
done

# A pipe or a link with a drawing's name is kept too, and so is a job that's read through a link.
mkdir e
cp "$example" e/mine
cp "$example" outside
ln -s e/sheets.html linked
for make in mkfifo 'ln -s missing' 'ln -s mine' 'ln -s ../outside' 'cp outside'; do
  $make e/sheets.html
  if test "$make" = 'cp outside'; then job=linked; else job=outside; fi
  status=0
  "$PROGRAM" "$job" e --tries 1 > printed 2> complaint || status=$?
  test "$status" = 3
  test ! -s printed
  grep -q sheets.html complaint
  test "$(echo e/*)" = 'e/mine e/sheets.html'
  rm e/sheets.html
done
