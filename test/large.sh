#!/bin/sh
# Runs the built program, $PROGRAM, on settings that are far larger and deeper than real ones.
set -eu

echo password > list

# Prints 20,000 services. Each has its own secret, in three spellings that the arguments give as
# formats.
services() {
  PLAIN=$1 ENCODED=$2 NESTED=$3 awk 'BEGIN {
    format = "  {\"password\": \"" ENVIRON["PLAIN"] "\", \"url\": \"pg://u:" ENVIRON["ENCODED"] \
      "@db\", \"doc\": \"{\\\"note\\\": \\\"was " ENVIRON["NESTED"] "\\\"}\"},\n"
    print "[ // services"
    for (i = 1; i <= 20000; i++) printf format, i, i, i
    print "]"
  }'
}

services 'Zq%d\"w' 'Zq%d%%22w' 'Zq%d\\\"w' > in
services __SECRET_%d__ __SECRET_%d__ __SECRET_%d__ > expected
"$PROGRAM" in -l list -o out -r report
cmp expected out
test "$(tail -n 1 report)" = "60,000 replacements"
if grep -q Zq report; then exit 1; fi

# Prints a password inside 18 levels of strings.
nested() {
  printf '{"password": "%s"}\n' "$1" > level
  for _ in $(seq 18); do
    sed 's/[\\"]/\\&/g; s/.*/{"in": "&"}/' level > next
    mv next level
  done
  cat level
}

nested 'Zq\"w' > in
nested [REDACTED] > expected
"$PROGRAM" in -l list -o out -r report
cmp expected out

# Prints 10,000 jobs. Each has five secrets, whose format is the argument, and a copy of each.
batch() {
  SECRET=$1 awk 'BEGIN {
    s = ENVIRON["SECRET"]
    print "["
    for (i = 0; i < 50000; i += 5) {
      printf "  {\"value\": \"" s "\", \"name\": \"DB_PASSWORD\"},\n", i + 1
      printf "  [\"--password\", \"" s "\", \"run --password " s " -v\"],\n", i + 2, i + 3
      printf "  // Db{password=" s "} https:\\/\\/" s "@host\n", i + 4, i + 5
      printf "  \"" s " " s " " s " " s " " s "\",\n", i + 1, i + 2, i + 3, i + 4, i + 5
    }
    print "]"
  }'
}

batch 'Zq%dw' > in
batch __SECRET_%d__ > expected
"$PROGRAM" in -l list -o out -r report
cmp expected out
test "$(tail -n 1 report)" = "100,000 replacements"
if grep -q Zq report; then exit 1; fi
