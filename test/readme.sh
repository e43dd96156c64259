#!/bin/sh
# Runs README.md's examples in a project that adds this package, as a user's would. Then it has the
# first one's transport write a file, which is allowed, and its check or its naming, which mustn't
# build.
set -e
package=$PWD
work=$(mktemp -d)
trap 'rm -rf "$work"' EXIT
cd "$work"

# Prints README.md's fenced block with this number.
block() {
  awk -v wanted="$1" '/^```/ { fences++; next } fences == 2 * wanted - 1' "$package/README.md"
}

mkdir src
head -n 1 "$package/package.stet" > package.stet
stet add "$package" acme/seqfuzz
echo "  may use Clock, files, tasks" >> package.stet
block 1 > src/main.stet

stet run src/main.stet > printed
block 2 | diff - printed
test "$(ls crashes | wc -l)" -eq 1

block 3 > src/main.tests
stet test src/main.tests
rm src/main.tests

# With one message in each sequence, it says what it never tried.
sed 's/sequences: 10/length: 1/' src/main.stet > src/short.stet
stet run src/short.stet > printed
printf 'never sent: %s in on\n' dim toggle | diff - printed
rm src/short.stet

awk 'NR == 1 { print "import io" } { print } /^fn send/ { print "  io.save(\"sent\", message.kind)" }' \
  src/main.stet > logging
mv logging src/main.stet
stet check src/main.stet
cp src/main.stet allowed

expect_refusal() {
  if stet build src/main.stet -o lamp > refusal 2>&1; then exit 1; fi
  grep effect-not-allowed refusal
}

awk '{ print } /^fn check/ { print "  io.save(\"seen\", reply) catch _ {}" }' allowed > src/main.stet
expect_refusal

sed '/^fn name_bug/s/{ /{ io.save("seen", detail) catch _ {}; /' allowed > src/main.stet
expect_refusal
