#!/bin/sh
# Tries the built program, $PROGRAM, on a real disk. It runs in an empty folder.
set -eu

# Runs the program, saves what it prints in the file out, and checks its exit code.
expect_exit() {
  expected_code=$1
  shift
  code=0
  "$PROGRAM" "$@" > out 2>&1 || code=$?
  if [ "$code" != "$expected_code" ]; then
    echo "$*: expected exit code $expected_code, but got $code: $(cat out)"
    exit 1
  fi
}

expect_text() {
  grep -qF -- "$1" out || { echo "expected '$1', but got: $(cat out)"; exit 1; }
}

mkdir -p drive/masters drive/미국/Acme/shipped
cat > drive/masters/history.txt <<END
market USA 미국
finished folder shipped
finished marker DONE 완료.txt
edition old
edition new for USA replaces old
END
echo 'Water 70%, glycerin 12%' > drive/masters/old
echo 'Aqua 68%, squalane 14%' > drive/masters/new
cp drive/masters/old drive/미국/Acme/sheet
ln drive/미국/Acme/sheet drive/미국/Acme/shipped/sheet
mkfifo drive/미국/Acme/pipe

# The masters are inside the tree, and aren't taken for copies.
expect_exit 1 drive/masters drive
expect_text 'outdated  drive/미국/Acme/sheet: old -> new (USA)'
expect_text '1 outdated, 1 finished'

# A copy that's open for writing waits for a later run.
exec 3>> drive/미국/Acme/sheet
expect_exit 3 --apply drive/masters drive
exec 3>&-
cmp drive/masters/old drive/미국/Acme/sheet

chmod 640 drive/미국/Acme/sheet
expect_exit 0 --apply drive/masters drive
cmp drive/masters/new drive/미국/Acme/sheet
cmp drive/masters/old drive/미국/Acme/shipped/sheet
[ "$(stat -c %a drive/미국/Acme/sheet)" = 640 ]
[ -z "$(find drive -name '.supersede-*')" ]

# A shipment's symbolic link would show the new bytes, so the copy that it leads to stays.
cp drive/masters/old drive/미국/Acme/shown
ln -s ../shown drive/미국/Acme/shipped/link
ln -s "$PWD/out" drive/미국/Acme/shipped/outside
expect_exit 1 --apply drive/masters drive
expect_text 'linked    drive/미국/Acme/shown: old, but a finished shipment links to it'
cmp drive/masters/old drive/미국/Acme/shipped/link

# Neither a link out of the tree nor a top inside a shipment leads to a change.
mkdir -p elsewhere/미국 drive/po-17/미국
touch drive/po-17/DONE
cp drive/masters/old elsewhere/미국/sheet
cp drive/masters/old drive/po-17/미국/sheet
ln -s ../elsewhere drive/link
ln -s ../../elsewhere/미국/sheet drive/미국/link
expect_exit 1 --apply drive/masters drive
expect_exit 0 --apply drive/masters drive/po-17/미국
cmp drive/masters/old elsewhere/미국/sheet
cmp drive/masters/old drive/po-17/미국/sheet

# These are 완료.txt and 일본용 in CP949. Only a name that could be a marker spares its neighbors.
marker=$(printf '\277\317\267\341.txt')
for_japan=$(printf '\300\317\272\273\277\353')
mkdir -p old/미국/marked/docs old/미국/named old/미국/open
touch "old/미국/marked/$marker" "old/미국/open/$for_japan.txt"
for copy in marked/a marked/docs/a "named/$for_japan" open/a; do
  cp drive/masters/old "old/미국/$copy"
done
expect_exit 1 --apply drive/masters old
expect_text 'unclear   old/미국/marked: it may be a finished shipment, but'
expect_text '1 replaced, 2 unclear'
for copy in marked/a marked/docs/a "named/$for_japan"; do cmp drive/masters/old "old/미국/$copy"; done
cmp drive/masters/new old/미국/open/a

# With a drive line, a run on one folder heeds the rest of the drive, and changes none of it.
mkdir -p whole/미국/Acme whole/미국/Nova whole/shipped
cp -r drive/masters whole/masters
echo 'drive ..' >> whole/masters/history.txt
for copy in Acme/a Acme/shown Nova/a; do cp drive/masters/old "whole/미국/$copy"; done
ln -s ../미국/Acme/shown whole/shipped/a
expect_exit 1 --apply whole/masters whole/미국/Acme
expect_text '1 replaced, 1 linked'
cmp drive/masters/new whole/미국/Acme/a
cmp drive/masters/old whole/shipped/a
cmp drive/masters/old whole/미국/Nova/a
expect_exit 2 --apply whole/masters old

# Backups are skipped, even if TREE is given by way of a link inside itself. A name that isn't UTF-8
# is no backup's, and a shipment in one still keeps what it links to.
mkdir -p kept/미국/Acme/.svn kept/미국/백업/shipped "kept/미국/백업 $for_japan" records
cp -r drive/masters kept/masters
printf 'drive ..\nrecords ../../records\nskip folder .svn 백업*\n' >> kept/masters/history.txt
for copy in Acme/a Acme/shown Acme/.svn/a 백업/a "백업 $for_japan/a"; do
  cp drive/masters/old "kept/미국/$copy"
done
ln -s ../../Acme/shown kept/미국/백업/shipped/link
ln -s .. kept/미국/Acme/up
expect_exit 1 --apply kept/masters kept/미국/Acme/up
expect_text 'replaced  kept/미국/Acme/up/Acme/a: old -> new (USA)'
expect_text '1 replaced, 1 unclear, 1 linked'
cmp drive/masters/new kept/미국/Acme/a
expect_exit 0 --apply kept/masters kept/미국/백업
expect_text 'no copies found'
expect_exit 0 --apply --undo 1 kept/masters kept/미국/Acme/up
for copy in Acme/a Acme/.svn/a 백업/a 백업/shipped/link; do cmp drive/masters/old "kept/미국/$copy"; done

expect_exit 0 --help
expect_text usage
