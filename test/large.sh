#!/bin/sh
# Runs each command on a site of $PAGES pages and a large video.
set -eu
. "$(dirname "$0")/timed.sh"
pages=${PAGES:-2000}

# Every page uses the stylesheet and links to the next, so that they're all in one long circle.
build_pages() {
  awk -v pages="$pages" -v css="$1" 'BEGIN {
    for (i = 0; i < pages; i++) {
      page = "part" i % 50 "/" i ".html"
      print css, i > ("pages/" page)
      close("pages/" page)
      after = (i + 1) % pages
      printf "%s\"%s\": [\"%s\", \"part%d/%d.html\"]", i ? "," : "{", page, css, after % 50, after
    }
    print "}"
  }' > refs.json
}

mkdir site styles
for part in $(seq 0 49); do mkdir -p "pages/part$part"; done
echo 1 > styles/v1.css
truncate -s 100M styles/video.mp4
timed publish site styles styles
build_pages v1.css
timed publish site pages pages --refs refs.json
[ "$(wc -l < out)" = "$pages" ]

mv styles/v1.css styles/v2.css
timed publish site styles styles
[ "$(cat out)" = "add v2.css" ]
timed owners site v1.css
[ "$(wc -l < out)" = $((pages + 1)) ]

build_pages v2.css
timed publish site pages pages --refs refs.json
[ "$(tail -n 1 out)" = "remove v1.css" ]
timed publish site pages pages --refs refs.json
[ ! -s out ]
timed owners site

# The last page that a new one leads to has been edited to load a new picture.
mkdir news
touch news/a.html news/z.png
echo '{"a.html": ["part1/1.html"]}' > news.json
cp site/part0/0.html unedited
echo '<img src=/z.png>' > site/part0/0.html
timed publish site news news --refs news.json
[ "$(xargs < out)" = "add z.png add a.html" ]
cp unedited site/part0/0.html
timed withdraw site news

timed withdraw site styles
timed withdraw site pages
[ "$(ls -A site)" = .sitepub ]
