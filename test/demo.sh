#!/bin/sh
# Runs the demo, whose transport uses real connections, and checks what it finds and saves.
set -e
work=$(mktemp -d)
trap 'rm -rf "$work"' EXIT

stet build demo/main.stet -o "$work/demo"
"$work/demo" "$work/crashes" > "$work/printed"
diff - "$work/printed" <<'END'
crash-1-0.json: it hung up after 19 messages
  shrunk: login, open, write 25, write 1000, close
crash-1-6.json: it hung up after 5 messages
  shrunk: login, open, write 25, write 1000, close
crash-1-7.json: it hung up after 47 messages
  shrunk: login, open, write 250, write 775, close
crash-1-9.json: it hung up after 9 messages
  shrunk: login, open, write 391, write 634, close
write was answered with error: login, open, write 0
END
test "$(grep -l '"status": "shrunk"' "$work"/crashes/*.json | wc -l)" -eq 4
