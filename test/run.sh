#!/bin/sh
# Takes the built program through a shop's whole day: chart, fit and apply. It starts in an empty folder.
set -eu

readings="$(dirname "$0")/../examples/readings.csv"

# Runs a command, saves what it prints in the files out and err, and checks its exit code.
exits_with() {
  wanted=$1
  shift
  code=0
  "$PROGRAM" "$@" > out 2> err || code=$?
  [ "$code" = "$wanted" ] || { echo "$*: exit code $code, and not $wanted: $(cat err)"; exit 1; }
}

apply_fails() {
  exits_with 2 apply "$@"
  exits_with 2 apply "$@" --replace
}

# Checks that the last command printed exactly these lines.
prints() {
  [ "$(cat out)" = "$(printf '%s\n' "$@")" ] || { echo "it printed: $(cat out)"; exit 1; }
}

# lifted_line UNREACHABLE LIFTED
lifted_line() {
  echo "sheet.bmp: corrected, with $1 of 2,160,000 pixels out of reach, and $2 lifted"
}

differ() {
  if cmp -s "$1" "$2"; then echo "$1 and $2 are the same"; exit 1; fi
}

# is_pair FOLDER NAME REFERENCE
# Succeeds if NAME's two results in FOLDER are the same as sheet.bmp's in the folder REFERENCE.
is_pair() { cmp -s "$1/$2" "$3/sheet.bmp" && cmp -s "$1/marked/$2" "$3/marked/sheet.bmp"; }

# expect_own_marks FOLDER REFERENCE REFERENCE
# Checks that each of crowd's pictures has one reference's pair in FOLDER, or no picture to print.
expect_own_marks() {
  for name in $(ls crowd); do
    [ ! -e "$1/$name" ] || is_pair "$1" "$name" "$2" || is_pair "$1" "$name" "$3" ||
      { echo "$name is beside another run's marked copy"; exit 1; }
  done
}

# A chart that fails leaves nothing, even if all that failed was its last line.
exits_with 2 chart sheet.bmp nodir/form.csv
exits_with 2 chart sheet.bmp sheet.bmp
code=0
"$PROGRAM" chart sheet.bmp form.csv >&- 2> err || code=$?
[ "$code" = 2 ]

# The main job. The sections below use what it leaves, and never change it: batch.json, sheet.bmp
# and its copy original.bmp, twelve more names for the sheet in crowd, and its results in print.
exits_with 0 chart sheet.bmp form.csv
cp sheet.bmp original.bmp
mkdir crowd
for n in $(seq 12); do ln sheet.bmp "crowd/$n.bmp"; done

exits_with 0 fit "$readings" batch.json
grep -q '^Accepted' out

exits_with 0 apply batch.json sheet.bmp --out print
grep -q 'of 2,160,000 pixels' out
[ -s print/marked/sheet.bmp ]

# The header and the 60 rows of white margin are unchanged, and the patches aren't.
cmp -n $((54 + 60 * 3600)) sheet.bmp print/sheet.bmp
differ sheet.bmp print/sheet.bmp

# No profile comes from a blank form, or from patches after the paper that are numbered backward.
exits_with 2 fit form.csv bad.json
awk -F, -v OFS=, 'NR > 2 { $1 = 152 - $1 } 1' "$readings" > backward.csv
exits_with 1 fit backward.csv bad.json
[ ! -e bad.json ]

# A profile can't be a pipe, though the readings can.
mkfifo profile.pipe
code=0
timeout 10 "$PROGRAM" fit "$readings" profile.pipe > out 2> err || code=$?
[ "$code" = 2 ] || { echo "fit into a named pipe: exit code $code"; exit 1; }
[ -p profile.pipe ]
[ ! -s out ]
grep -q "it's a pipe" err
{ timeout 10 "$PROGRAM" fit "$readings" /dev/stdout 2> err || echo "exit code $?"; } | cat > out
[ "$(cat out)" = "exit code 2" ]
grep -q "it's a pipe" err
cat "$readings" | exits_with 0 fit /dev/stdin piped.json
cmp piped.json batch.json

# apply's profile can be one too.
cat batch.json | exits_with 0 apply /dev/stdin sheet.bmp --out by_pipe

# An original that's put where a result used to be is only replaced if that's asked for.
mkdir -p used/marked
echo "an original" > used/sheet.bmp
echo "an old marked copy" > used/marked/sheet.bmp
exits_with 2 apply batch.json sheet.bmp --out used
grep -q 'used/sheet.bmp .*--replace' err
[ "$(cat used/sheet.bmp)" = "an original" ]
exits_with 0 apply batch.json sheet.bmp --out used --replace
[ "$(cat out)" = "sheet.bmp: corrected, with 706,731 of 2,160,000 pixels out of reach" ]
cmp used/sheet.bmp print/sheet.bmp

# No link lets a result land on its original.
ln -s . here
apply_fails batch.json sheet.bmp --out here
mkdir linked
ln -s ../sheet.bmp linked/sheet.bmp
apply_fails batch.json sheet.bmp --out linked
mkdir hard
ln sheet.bmp hard/sheet.bmp
apply_fails batch.json sheet.bmp --out hard
mkdir hard/marked
ln sheet.bmp hard/marked/sheet.bmp
exits_with 0 apply batch.json sheet.bmp --out hard --replace
cmp sheet.bmp original.bmp

# Another day's original of the same name isn't taken for an earlier result.
mkdir yesterday
cp sheet.bmp yesterday/
apply_fails batch.json sheet.bmp --out yesterday
cmp yesterday/sheet.bmp original.bmp

# No result lands on an original through a link in place of the folder for marked copies, even
# if the picture is named through it.
mkdir shoot astray same
cp sheet.bmp shoot/
ln -s ../shoot astray/marked
apply_fails batch.json astray/marked/sheet.bmp --out astray
apply_fails batch.json shoot/sheet.bmp astray/marked --out astray
apply_fails batch.json shoot/sheet.bmp . --out astray
cmp shoot/sheet.bmp original.bmp
ln -s . same/marked
apply_fails batch.json sheet.bmp --out same
[ "$(ls -A same)" = marked ]

# A named pipe is read whole, and its line still comes in its turn.
mkfifo piped.bmp
timeout 60 sh -c 'cat original.bmp > piped.bmp' &
exits_with 0 apply batch.json piped.bmp sheet.bmp --out both
wait
[ "$(cut -d: -f1 out | tr '\n' ' ')" = "piped.bmp sheet.bmp " ]
cmp both/piped.bmp print/sheet.bmp
cmp both/marked/piped.bmp print/marked/sheet.bmp

# So is a pipe that has no name on the disk, as a shell's <(...) gives.
cat original.bmp | exits_with 0 apply batch.json /dev/fd/3 sheet.bmp --out unnamed 3<&0
cmp unnamed/3 print/sheet.bmp

# Too few open files for a batch of drafts don't make a picture fail.
(ulimit -n 24 && exits_with 0 apply batch.json crowd/*.bmp --out few)
for n in $(seq 12); do cmp "few/$n.bmp" print/sheet.bmp; done
[ "$(ls -A few/marked | wc -l)" = 12 ]

# Shadows are lifted alike in a batch, in a pipe and in a picture by itself.
exits_with 2 apply batch.json sheet.bmp --out hair --shadows-to 45
[ ! -e hair ]
exits_with 0 apply batch.json sheet.bmp --out hair --keep-shadows
prints "Shadows: floor 23, knee 46" "$(lifted_line 602,000 121,931)"
cat original.bmp | exits_with 0 apply batch.json /dev/fd/3 crowd/*.bmp --out hair --keep-shadows 3<&0
[ "$(grep -c 'with 602,000 .* and 121,931 lifted$' out)" = 13 ]
for name in 3 $(ls crowd); do
  cmp "hair/$name" hair/sheet.bmp
  cmp "hair/marked/$name" hair/marked/sheet.bmp
done

exits_with 2 apply batch.json sheet.bmp --out hair --shadows-to 96
grep -q -e --replace err
exits_with 0 apply batch.json sheet.bmp --out hair --shadows-to 96 --replace
prints "Shadows: floor 23, knee 96" "$(lifted_line 602,000 293,931)"

# Profiles that were saved before there was a lift, with the highest floor and the lowest.
exits_with 2 apply "$(dirname "$0")/weak.json" gone.bmp sheet.bmp --out weak --keep-shadows
prints "Shadows: floor 48, knee 96" "$(lifted_line 749,731 293,931)"
grep -q gone.bmp err
exits_with 0 apply "$(dirname "$0")/deep.json" sheet.bmp --out deep --keep-shadows
prints "Shadows: floor 0, knee 0" "$(lifted_line 430,000 0)"

# The floor and the knee come before a failed picture's line too, when both go to one log.
"$PROGRAM" apply batch.json gone.bmp --out hair --keep-shadows 2>&1 | cat > out
prints "Shadows: floor 23, knee 46" 'printfix: "gone.bmp": no such file or folder'

# Pictures are darkened alike in a batch, in a pipe and by themselves, and white margins stay white.
exits_with 2 apply batch.json sheet.bmp --out darker --darken 11
[ ! -e darker ]
exits_with 0 apply batch.json sheet.bmp --out darker --darken 8
prints "sheet.bmp: corrected, with 680,931 of 2,160,000 pixels out of reach"
cmp -n $((54 + 60 * 3600)) sheet.bmp darker/sheet.bmp
cat original.bmp | exits_with 0 apply batch.json /dev/fd/3 crowd/*.bmp --out darker --darken 8 3<&0
[ "$(grep -c 'with 680,931 .* out of reach$' out)" = 13 ]
for name in 3 $(ls crowd); do
  cmp "darker/$name" darker/sheet.bmp
  cmp "darker/marked/$name" darker/marked/sheet.bmp
done

# A picture to print always has its own marked copy. A run with the highest knee and one with no
# lift differ in both files, so a mixed pair would show.
exits_with 0 apply batch.json sheet.bmp --out lifted --shadows-to 96
exits_with 0 apply batch.json sheet.bmp --out unlifted
differ lifted/sheet.bmp unlifted/sheet.bmp
differ lifted/marked/sheet.bmp unlifted/marked/sheet.bmp

"$PROGRAM" apply batch.json crowd/*.bmp --out pairs --replace --shadows-to 96 > other &
exits_with 0 apply batch.json crowd/*.bmp --out pairs --replace
wait $!
expect_own_marks pairs lifted unlifted

# A killed run blocks nothing.
for delay in 0.02 0.05 0.1; do
  exits_with 0 apply batch.json crowd/*.bmp --out pairs --replace --shadows-to 96
  timeout -s KILL "$delay" "$PROGRAM" apply batch.json crowd/*.bmp --out pairs --replace > out ||
    [ $? = 137 ]
  expect_own_marks pairs lifted unlifted
done

# Nor does a run that's waiting for its pipe.
mkfifo late.bmp
timeout 60 "$PROGRAM" apply batch.json late.bmp sheet.bmp --out pairs --replace > other &
exec 3> late.bmp
timeout 50 "$PROGRAM" apply batch.json crowd/*.bmp --out pairs --replace > out 3>&-
cat original.bmp >&3
exec 3>&-
wait $!
for name in late.bmp $(ls crowd); do is_pair pairs "$name" unlifted; done

# Either way of saving keeps a replaced result's permissions.
mkdir ordinary
ln sheet.bmp ordinary/3
exits_with 0 apply batch.json ordinary/3 --out pairs --shadows-to 96
for picture in ordinary/3 /dev/fd/3; do
  chmod 640 pairs/3
  chmod 604 pairs/marked/3
  cat original.bmp | exits_with 0 apply batch.json "$picture" --out pairs --replace 3<&0
  is_pair pairs 3 unlifted
  [ "$(stat -c %a pairs/3 pairs/marked/3 | tr '\n' ' ')" = "640 604 " ]
done
