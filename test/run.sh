#!/bin/sh
# Runs the built program, $PROGRAM, in an empty folder.
set -eu

cat > policy.json <<END
{"job": "Test School", "trades": ["general"],
 "people": [{"name": "me", "uid": $(id -u)}],
 "roles": [{"name": "manager", "held_by": ["me"], "cares_about": ["cost"], "needed": ["always"]}]}
END

expect_mode() {
  [ "$(stat -c %a "$2")" = "$1" ] || { echo "$2 has mode $(stat -c %a "$2"), not $1"; exit 1; }
}

fingerprint() { printf '%s\n' "$@" | sha256sum | cut -c -32; }

# A strict umask mustn't lock the others out, and a loose folder mustn't let them swap the policy.
umask 077
mkdir -m 770 job
"$PROGRAM" job init policy.json
expect_mode 1770 job
expect_mode 644 job/policy.json
expect_mode 3775 job/orders

"$PROGRAM" job propose doors --title Doors --scope Widen --trade general --cost -12.50 --days -1
expect_mode 3775 job/changes/doors
expect_mode 444 job/changes/doors/0001.json

# A policy that the group could have edited isn't believed.
chmod g+w job/policy.json
code=0
"$PROGRAM" job status doors || code=$?
[ $code = 3 ]
chmod g-w job/policy.json

# A command waits for flock(1), so a backup can hold the job still.
exec 9< job
flock 9
"$PROGRAM" job approve doors manager --revision 1 \
  --fingerprint "$(fingerprint Doors Widen general -12.50 -1)" > order 9<&- &
sleep 0.3
[ -z "$(ls -A job/orders)" ]
exec 9<&-
wait $!

grep -x 'CHANGE ORDER 1' order
grep -F "Issued by me (uid $(id -u))" order
"$PROGRAM" job status doors | diff order -

# Members can read a kept policy but not touch it, and it still vouches for its order.
sed 's/Test School/Renamed School/' policy.json > renamed.json
"$PROGRAM" job policy renamed.json
expect_mode 644 job/policy.json
expect_mode 755 job/kept-policies
expect_mode 444 job/kept-policies/0001-through-order-0001.json
"$PROGRAM" job status doors | diff order -

# The longest name still fits in its order's file name, and the largest numbers read back.
name=$(printf '%0200d' 0)
"$PROGRAM" job propose "$name" --title Long --scope Long --trade general \
  --cost -92233720368547758.07 --days 9223372036854775807
"$PROGRAM" job approve "$name" manager --revision 1 --fingerprint \
  "$(fingerprint Long Long general -92,233,720,368,547,758.07 9223372036854775807)" > order
"$PROGRAM" job status "$name" | diff order -

# A command that waits while the job is swapped for a copy acts on the copy, or saves nothing.
"$PROGRAM" job propose roof --title Roof --scope Patch --trade general --cost 1 --days 0
exec 9< job
flock 9
cp -a job job.new
"$PROGRAM" job approve roof manager --revision 1 \
  --fingerprint "$(fingerprint Roof Patch general 1.00 0)" > order 9<&- &
sleep 0.5
mv job job.old
mv job.new job
exec 9<&-
code=0
wait $! || code=$?
if [ $code = 0 ]; then
  "$PROGRAM" job status roof | diff order -
else
  [ $code = 3 ]
  [ ! -s order ]
  diff -r job job.old
fi

# A planted link or pipe is refused, and isn't followed or waited for.
mkdir elsewhere job/changes/piped
ln -s ../../elsewhere job/changes/linked
mkfifo job/changes/piped/0001.json
for change in linked piped; do
  code=0
  "$PROGRAM" job revise $change --days 1 || code=$?
  [ $code = 3 ]
done

# A huge file, which costs its maker no space, spoils only its own change.
mkdir job/changes/huge
truncate -s 200G job/changes/huge/0001.json
code=0
"$PROGRAM" job list > list || code=$?
rm job/changes/huge/0001.json
[ $code = 3 ]
grep "^doors .* order 1$" list
grep "^huge .* can't be read" list
