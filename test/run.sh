#!/bin/sh
# Runs the built program, $PROGRAM, in an empty folder.
set -eu

cat > policy.json <<END
{"job": "Test School", "trades": ["general"],
 "people": [{"name": "me", "uid": $(id -u)}],
 "roles": [{"name": "manager", "held_by": ["me"], "cares_about": ["cost"], "needed": ["always"]}]}
END

expect_mode() {
  [ "$(stat -c %a "$2")" = "$1" ] || { echo "$2 has mode $(stat -c %a "$2"), not $1"; exit 1; }
}

# A strict umask mustn't lock the others out, and a loose folder mustn't let them swap the policy.
umask 077
mkdir -m 770 job
"$PROGRAM" job init policy.json
expect_mode 1770 job
expect_mode 644 job/policy.json
expect_mode 3775 job/orders
