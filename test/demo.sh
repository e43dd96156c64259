#!/bin/sh
# Runs the demo, whose transport uses real connections, and checks what it finds and saves.
set -e
work=$(mktemp -d)
trap 'rm -rf "$work"' EXIT

stet build demo/main.stet -o "$work/demo"
"$work/demo" "$work/crashes" > "$work/printed"
diff - "$work/printed" <<'END'
crash-1-0.json: it hung up after 19 messages
  shrunk: login, open, write 25, write 1000, close
it hung up: sequences [0, 6, 7, 9], see crash-1-0.json
write was answered with error: login, open, write 0
END
test "$(grep -l '"status": "shrunk"' "$work"/crashes/*.json | wc -l)" -eq 1
