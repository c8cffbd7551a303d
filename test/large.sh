#!/bin/sh
# Runs the built program, $PROGRAM, on settings that are far larger and deeper than real ones.
set -eu

echo password > list

# Prints 20,000 services. Each has its own secret, in three spellings that the arguments give as
# formats.
services() {
  PLAIN=$1 ENCODED=$2 NESTED=$3 awk 'BEGIN {
    format = "  {\"password\": \"" ENVIRON["PLAIN"] "\", \"url\": \"pg://u:" ENVIRON["ENCODED"] \
      "@db\", \"doc\": \"{\\\"note\\\": \\\"was " ENVIRON["NESTED"] "\\\"}\"},\n"
    print "[ // services"
    for (i = 1; i <= 20000; i++) printf format, i, i, i
    print "]"
  }'
}

services 'Zq%d\"w' 'Zq%d%%22w' 'Zq%d\\\"w' > in
services __SECRET_%d__ __SECRET_%d__ __SECRET_%d__ > expected
"$PROGRAM" in -l list -o out -r report
cmp expected out
test "$(tail -n 1 report)" = "60,000 replacements"
if grep -q Zq report; then exit 1; fi

# Prints a password inside 18 levels of strings.
nested() {
  printf '{"password": "%s"}\n' "$1" > level
  for _ in $(seq 18); do
    sed 's/[\\"]/\\&/g; s/.*/{"in": "&"}/' level > next
    mv next level
  done
  cat level
}

nested 'Zq\"w' > in
nested [REDACTED] > expected
"$PROGRAM" in -l list -o out -r report
cmp expected out

# Prints 10,000 jobs. Each has five secrets, whose format is the argument, and a copy of each.
batch() {
  SECRET=$1 awk 'BEGIN {
    s = ENVIRON["SECRET"]
    print "["
    for (i = 0; i < 50000; i += 5) {
      printf "  {\"value\": \"" s "\", \"name\": \"DB_PASSWORD\"},\n", i + 1
      printf "  [\"--password\", \"" s "\", \"run --password " s " -v\"],\n", i + 2, i + 3
      printf "  // Db{password=" s "} https:\\/\\/" s "@host\n", i + 4, i + 5
      printf "  \"" s " " s " " s " " s " " s "\",\n", i + 1, i + 2, i + 3, i + 4, i + 5
    }
    print "]"
  }'
}

batch 'Zq%dw' > in
batch __SECRET_%d__ > expected
"$PROGRAM" in -l list -o out -r report
cmp expected out
test "$(tail -n 1 report)" = "100,000 replacements"
if grep -q Zq report; then exit 1; fi

# Prints a document of 20,000 logins, whose password's format is the argument. Its base64 is three
# levels deep, and the outermost has lines of the width that's given.
logins() {
  SECRET=$1 awk '
    function base64(text,   out, at, count, bits, i) {
      for (at = 1; at <= length(text); at += 3) {
        count = length(substr(text, at, 3))
        bits = 0
        for (i = 0; i < 3; i++) bits = 256 * bits + (i < count ? code[substr(text, at + i, 1)] : 0)
        for (i = 0; i < 4; i++) {
          out = out (i > count ? "=" : substr(digits, int(bits / 64 ^ (3 - i)) % 64 + 1, 1))
        }
      }
      return out
    }
    BEGIN {
      digits = "ABCDEFGHIJKLMNOPQRSTUVWXYZabcdefghijklmnopqrstuvwxyz0123456789+/"
      for (i = 32; i < 127; i++) code[sprintf("%c", i)] = i
      print "["
      for (n = 1; n <= 20000; n++) {
        secret = sprintf(ENVIRON["SECRET"], n)
        printf "  {\"auth\": \"%s\", \"note\": \"was %s\"},\n", base64("app:" secret), secret
      }
      print "]"
    }' | base64 -w 0 | base64 -w "$2" | awk 'BEGIN { printf "\"" } { printf "%s\\n", $0 } END { print "\"" }'
}

logins 'Zq.%dw' 76 > in
logins __SECRET_%d__ 0 > expected
"$PROGRAM" in -l list -o out -r report
cmp expected out
test "$(grep -c '^line 1: .* in base64 at ' report)" = 40000
if grep -q Zq report; then exit 1; fi

# Prints 20,000 clients. Each has a token, whose format is the argument, and five lifetimes to keep.
clients() {
  SECRET=$1 awk 'BEGIN {
    print "["
    for (i = 1; i <= 20000; i++) {
      printf "  {\"token\": \"" ENVIRON["SECRET"] "\", \"tokenTtl\": 30, // token_ttl: 45\n", i
      print "   \"env\": {\"name\": \"TOKEN_TTL\", \"value\": 60}, \"args\": [\"--token-ttl\", 75],"
      print "   \"cmd\": \"run --token-ttl 90 --port=3000\"},"
    }
    print "]"
  }'
}

printf '*token*\n!*ttl\n' > list
clients 'Zq%dw' > in
clients __SECRET_%d__ > expected
"$PROGRAM" in -l list -o out -r report
cmp expected out
test "$(tail -n 1 report)" = "20,000 replacements"

# Prints one string of 10,000 steps, and then one line of 40,000 settings that hold JSON. The
# arguments are the formats of a secret, of a block's text and of the JSON.
script() {
  SECRET=$1 BLOCK=$2 JSON=$3 awk 'BEGIN {
    s = ENVIRON["SECRET"]
    printf "\""
    for (i = 0; i < 40000; i += 4) {
      printf "- token: |\\n    " ENVIRON["BLOCK"] "\\n", i + 1
      printf "echo \\\\\\\"a\\\\\\\" --password \\\"" s "\\\"\\n", i + 2
      printf "docker run API_TOKEN=" s " shop\\n", i + 3
      printf "http://h:$PORT/?c=run%%20--token%%20" s "&password=true\\n", i + 4
    }
    for (i = 40001; i <= 80000; i++) printf "token=" ENVIRON["JSON"] " ", i
    print "\""
  }'
}

echo '*token*' > list
script 'Zq%dw' 'Zq%dw\n    more' '{\"a\": [\"Zq%dw\"]}' > in
script __SECRET_%d__ __SECRET_%d__ __SECRET_%d__ > expected
"$PROGRAM" in -l list -o out -r report
cmp expected out
test "$(tail -n 1 report)" = "80,000 replacements"
if grep -q Zq report; then exit 1; fi
