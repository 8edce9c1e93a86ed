#!/bin/sh
# Publishes into a site of 50,000 pages that people wrote, and a gallery of 20,000 pictures.
set -eu
. "$(dirname "$0")/timed.sh"

mkdir site styles small gallery
for part in $(seq 0 49); do mkdir "site/part$part"; done
awk 'BEGIN {
  for (i = 0; i < 50000; i++) {
    page = "site/part" i % 50 "/" i ".html"
    print "<link rel=stylesheet href=../" (i == 49999 ? "old" : "main") ".css><p>Page " i > page
    close(page)
  }
}'
touch styles/main.css styles/old.css styles/unused.css
echo '<link rel=stylesheet href=main.css>' > small/news.html
timed publish site styles styles

# One page in the 50,000 keeps old.css.
rm styles/old.css styles/unused.css
timed publish site styles styles
[ "$(cat out)" = "remove unused.css" ]
timed owners site main.css
[ "$(wc -l < out)" = 50000 ]
search_ms=$ms

# Even with that leftover there, a small publication doesn't search. Only a dry run's time is
# compared, since it doesn't wait for the disk.
timed publish site news small --dry-run
[ $((ms * 3)) -lt $search_ms ]
timed publish site news small
[ "$(cat out)" = "add news.html" ]

rm site/part49/49999.html
timed publish site news small
[ "$(cat out)" = "remove old.css" ]

(cd gallery && seq -f %g.png 20000 | xargs touch && seq -f '<img src=%g.png>' 20000 > 0.html)
timed publish site gallery gallery
[ "$(tail -n 1 out)" = "add 0.html" ]
cp gallery/0.html site/copy.html
timed withdraw site gallery
[ "$(cat out)" = "remove 0.html" ]

# However many elements a page leaves open, each tag takes about as long to read.
awk 'BEGIN {
  for (i = 0; i < 200000; i++) printf "<b><div><svg><desc>"
  for (i = 0; i < 200000; i++) printf "</span><li></li><noscript></noscript>"
  print "<img src=main.css>"
}' > site/deep.html
timeout 60 "$PROGRAM" owners site main.css | grep -q 'used by deep.html'
