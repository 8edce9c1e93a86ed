#!/bin/sh
# Recovers from an interrupted publication of $PAGES pages, without a good journal. Run it in an
# empty folder, with the built program's path in $PROGRAM.
set -eu
pages=${PAGES:-50000}
staging=site/.sitepub/staging

# The pages wait for their stylesheet, and that can't be replaced while it's open for writing.
interrupt() {
  code=0
  "$PROGRAM" publish site pages pages 3>> site/a.css 2> err || code=$?
  [ $code = 3 ]
}

recover() {
  start=$(date +%s%N)
  timeout 120 "$PROGRAM" withdraw site styles 2> err
  echo "$((($(date +%s%N) - start) / 1000000)) ms: $1"
  [ ! -e $staging ]
}

mkdir site pages
echo 1 > pages/a.css
"$PROGRAM" publish site pages pages > /dev/null
echo 2 > pages/a.css
awk -v pages="$pages" 'BEGIN {
  for (i = 0; i < pages; i++) {
    page = "pages/" i ".html"
    print "<link rel=stylesheet href=a.css>" i > page
    close(page)
  }
}'

interrupt
truncate -s -10 $staging/journal.json
echo mine > $staging/draft-7
recover "a damaged journal"
[ "$(cat site/.sitepub/rescued/*/*)" = mine ]

# If an older version died twice, each of its drafts may look like an edit.
interrupt
rm -r $staging
mkdir $staging
(cd $staging && seq "$pages" | xargs touch)
recover "an older version's crash"
[ "$(ls site/.sitepub/rescued | wc -l)" = $((pages + 1)) ]
