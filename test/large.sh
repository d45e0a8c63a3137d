#!/bin/sh
# Hangs 150 frames, some of them heavy, on the longest wall that a job can have.
set -eu

printf '[wall]\nunits = cm\nsize = 10000 x 300\ngap = 5\nweight limit = 7\nstuds = 20 every 40\n' > job
for i in $(seq 150); do
  printf '[frame Print %d]\nsize = %d x %d\nweight = %d\ndrop = 3\nhooks = 2\nhook spacing = 12\n' \
    "$i" $((20 + i % 7 * 8)) $((20 + i % 5 * 10)) $((1 + i % 9)) >> job
done

"$PROGRAM" job out --tries 20 > plan
grep -q '^150 frames in a group' plan
test "$(grep -cE ' (nail|stud|ANCHOR)$' plan)" = 300
test "$(cat out/sheet-*.svg | grep -c '^<g transform')" = 300

# The same frames as one set, beside a pinned frame.
awk '{ print } /^\[frame/ { print "set = All" }' job > grouped
printf '[set All]\nper row = 50\n[frame Favorite]\nsize = 40 x 40\nweight = 1\ndrop = 3\n' >> grouped
printf 'left = 5000\ntop = 170\n' >> grouped

"$PROGRAM" grouped out --tries 20 > plan
grep -q '^151 frames in a group' plan
grep -qE ' Favorite +5000 +170 ' plan
test "$(cat out/sheet-*.svg | grep -c '^<g transform')" = 301

# In one file, it has the same sheets in the same order, even from the hundredth on.
"$PROGRAM" job separate --tries 2 > plan
"$PROGRAM" job out --tries 2 --one-file > plan
test "$(echo out/*)" = 'out/preview.svg out/sheets.html'
count=$(sed -n 's/^Saved the preview and \([0-9]*\) sheets of strips, in sheets.html.$/\1/p' plan)
test "$count" -gt 100
cat $(seq -f 'separate/sheet-%02g.svg' "$count") > in_order
sed -n '/^<svg /,/^<\/svg>/p' out/sheets.html | cmp - in_order
