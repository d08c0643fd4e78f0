#!/bin/sh
# Runs stories of 2,000 episodes, far more than a short story has, through the built program.
set -eu

# Prints a story in which each episode has the relation $1 to the next.
chain() {
  awk -v phrase="$1" 'BEGIN {
    for (i = 2000; i >= 1; i--) print "- e" i
    for (i = 1; i < 2000; i++) print "e" i, phrase, "e" (i + 1)
  }'
}

has_lines() {
  found=$(grep -cF -- "$2" picture.svg || true)
  [ "$found" = "$1" ] || { echo "expected $1 lines with '$2', but found $found"; exit 1; }
}

# The class "firm start" marks a sharp start.
for phrase in before during meets; do
  chain "$phrase" | "$PROGRAM" --svg picture.svg > report
  has_lines 2000 'firm start'
  grep -qF 'the only one that fits' report
done

chain overlaps | "$PROGRAM" --svg picture.svg > report
has_lines 2000 '<g class="bar">'
has_lines 0 'firm start'

# With every other episode hidden, each order that's shown follows only through a hidden one.
every_other=$(awk 'BEGIN { for (i = 1; i < 2000; i += 2) print "--hide e" i }')
for phrase in before during meets; do
  { chain "$phrase"; echo '- rumor'; } | "$PROGRAM" --hide rumor $every_other --svg picture.svg > report
  has_lines 1000 'firm start'
  has_lines 1001 '<g class="hidden-episode">'
  grep -qF 'the only one that fits' report
done

code=0
{ chain before; echo 'e2000 before e1'; } | "$PROGRAM" --svg picture.svg > report || code=$?
[ "$code" = 1 ]
has_lines 2000 '<g class="statement">'
has_lines 0 '<g class="bar">'

# Asks a question about a story on standard input, and expects an answer that cites 2,000 lines.
has_long_reason() {
  timeout 30 "$PROGRAM" --ask "$1" > report
  [ "$(sed -n 2p report)" = "$2, because of" ] && [ "$(grep -c '^  line ' report)" = 2000 ] \
    || { echo "'$1' got: $(head -3 report)"; exit 1; }
}

for phrase in before during 'coincides with'; do
  { chain "$phrase"; echo '- e0'; echo "e0 $phrase e1"; } > tale
  has_long_reason "e0 $phrase e2000" Yes < tale
  has_long_reason "e0 after e2000" No < tale
done
