#!/bin/sh
# Holds a gallery of $PICTURES pictures by the real clock, while other builders publish at once.
set -eu
. "$(dirname "$0")/timed.sh"
pictures=${PICTURES:-20000}

mkdir site gallery news styles
(cd gallery && seq -f %g.png "$pictures" | xargs touch)
seq -f '<img src=%g.png>' "$pictures" > gallery/index.html
touch news/news.html styles/old.css
timed publish site gallery gallery

before=$(date +%s)
timed withdraw site gallery --grace 31536000
after=$(date +%s)
{ echo "remove index.html"; seq -f 'hold %g.png' "$pictures" | LC_ALL=C sort; } | cmp - out

# The time is in UTC, whatever the zone.
export TZ=EST5
timed owners site
[ "$(grep -c ': left by gallery, held until ....-..-..T..:..:..Z$' out)" = "$pictures" ]
given=$(($(date -d "$(sed -n '1s/.* //p' out)" +%s) - 31536000))
[ "$before" -le "$given" ]
[ "$given" -le "$after" ]

"$PROGRAM" withdraw site gallery > other &
timed publish site news news
wait $!
[ "$(cat out other)" = "add news.html" ]

timed publish site styles styles
timed withdraw site styles --grace 1
[ "$(cat out)" = "hold old.css" ]
sleep 1
timed withdraw site styles --grace 1
[ "$(cat out)" = "remove old.css" ]

# Taking the pictures back cancels their holds.
timed publish site gallery gallery
[ "$(cat out)" = "add index.html" ]
timed withdraw site gallery
[ "$(ls site)" = news.html ]
