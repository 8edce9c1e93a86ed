#!/bin/sh
# Real processes publish into one site at once, and some are killed partway.
set -eu

mkdir site

# Each round has a new asset, a page that uses it, and a file that all the builders share.
build() {
  mkdir -p "$1.$2/assets"
  echo "$1 $2" > "$1.$2/assets/$1.$2"
  echo "assets/$1.$2" > "$1.$2/$1.html"
  echo logo > "$1.$2/logo"
  echo "{\"$1.html\": [\"assets/$1.$2\", \"logo\"]}" > "$1.$2.json"
}

run_builder() {
  name=$1
  for round in $(seq 20); do
    build "$name" "$round"
    set -- publish site "$name" "$name.$round" --refs "$name.$round.json"
    code=0
    timeout -s KILL "0.0$((round % 3))$((round % 9 + 1))" "$PROGRAM" "$@" > /dev/null || code=$?
    [ "$code" = 0 ] || [ "$code" = 137 ]

    # The lock is an flock on the site, so flock(1) sees the site between publications.
    flock -s site sh -c "! test -e site/$name.html || test -f site/\$(cat site/$name.html)"
    "$PROGRAM" "$@" > /dev/null
  done
}

pids=
for name in a b c d; do
  run_builder $name 2> "$name.log" &
  pids="$pids $!"
done

failed=0
for pid in $pids; do wait "$pid" || failed=1; done
[ $failed = 0 ] || { cat ./*.log; exit 1; }

mkdir expected
for name in a b c d; do cp -R "$name.20/." expected; done
diff -r -x .sitepub expected site
"$PROGRAM" owners site logo | grep -qx 'logo: owned by a, b, c, d'

# A publication waits for as long as someone else holds the lock.
code=0
flock site timeout 0.5 "$PROGRAM" withdraw site a || code=$?
[ $code = 124 ]
test -f site/a.html

# A run stops if its build changes after it was read, even if the size and the time are kept. The
# references are read after the build, and there are more spaces here than a pipe holds.
touch -d @0 a.20/logo
sleep 0.1
code=0
{
  printf '%2000000s' ''
  echo LOGO > a.20/logo
  touch -d @0 a.20/logo
  echo '{}'
} | "$PROGRAM" publish site a a.20 --refs - 2> err || code=$?
[ $code = 2 ]
grep -q 'build changed' err
