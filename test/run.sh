#!/bin/sh
# Tests the output and exit codes of the built program, $PROGRAM. It runs in an empty folder.
set -eu

# Runs the program with its output in the files out and err, and checks its exit code.
exits_with() {
  wanted=$1
  shift
  code=0
  "$PROGRAM" "$@" > out 2> err || code=$?
  [ "$code" = "$wanted" ] || { echo "$*: exited with $code, not $wanted: $(cat err)"; exit 1; }
}

has() {
  grep -qF -- "$2" "$1" || { echo "expected '$2' in $1, but got: $(cat "$1")"; exit 1; }
}

printf -- '- wake\n- storm\nstorm before wake\n' > tale
exits_with 0 tale
has out '[1]   storm starts'

echo 'wake meets storm' | cat tale - > circle
exits_with 1 < circle
has out "These two statements can't both be true"

cp tale kept
ln -s tale link
for target in tale link; do
  exits_with 2 --svg "$target" < tale
  has err 'would overwrite a story'
  cmp tale kept
done

echo 'It was a dark night.' > prose
mkdir drafts
cp prose drafts/one
ln -s drafts/one draft-link
for target in drafts/one draft-link; do
  exits_with 2 tale --svg "$target"
  has err "isn't a picture"
  cmp drafts/one prose
  [ ! -s out ]
  [ "$(ls -A drafts)" = one ]
done

# A stream that leads to a file with something in it is printed to, and isn't refused.
cp prose log
"$PROGRAM" tale --svg /dev/stdout >> log
"$PROGRAM" tale --svg /dev/stderr > out 2>> log
has log 'It was a dark night.'
[ "$(grep -c '</svg>' log)" = 2 ]

# A pipe is written to, and isn't read to see whether it holds a story.
mkfifo pipe
timeout 30 cat pipe > piped &
exits_with 0 tale --svg pipe
wait
has piped '</svg>'

exits_with 2 missing
has err 'no such file or folder'

exits_with 0 --help
has out usage
