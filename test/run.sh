#!/bin/sh
# Tries the built program, $PROGRAM, on a real disk. It runs in an empty folder.
set -eu

# Runs the program, saves what it prints in the files out and err, and checks its exit code.
expect_exit() {
  expected_code=$1
  shift
  code=0
  "$PROGRAM" "$@" > out 2> err || code=$?
  if [ "$code" != "$expected_code" ]; then
    echo "$*: expected exit code $expected_code, but got $code: $(cat err)"
    exit 1
  fi
}

expect_text() {
  grep -qF -- "$2" "$1" || { echo "expected '$2' in $1, but got: $(cat "$1")"; exit 1; }
}

umask 022
mkdir -p site styles/css elsewhere

# Names needn't be UTF-8, and can't forge a line of output.
echo one > styles/css/a.css
echo odd > "styles/$(printf 'caf\351\nremove x')"
expect_exit 0 publish site styles styles
diff -r -x .sitepub styles site
test "$(wc -l < out)" = 2

# A web server can read a new file, and a replaced one keeps its mode.
test "$(stat -c %a site/css/a.css)" = 644
chmod 640 site/css/a.css
echo two > styles/css/a.css
expect_exit 0 publish site styles styles
test "$(stat -c %a site/css/a.css)" = 640

# Nothing is written through a link, and a pipe isn't opened.
mkdir -p pages/link
echo page > pages/link/index.html
echo page > pages/pipe
ln -s ../elsewhere site/link
mkfifo site/pipe
expect_exit 1 publish site pages pages
expect_text err 'link/index.html needs a folder'
expect_text err 'pipe has different contents'
test -z "$(ls elsewhere)"

# A file that someone has open for writing isn't replaced under them.
echo three > styles/css/a.css
expect_exit 3 publish site styles styles 3>> site/css/a.css
expect_text site/css/a.css two
expect_exit 0 owners site
expect_text err "by styles, didn't finish"
expect_exit 0 publish site styles styles
expect_text site/css/a.css three

# An address may spell a name that isn't UTF-8, or one that's too long to be a name. A pipe that's
# named like a page isn't opened.
mkdir blog
mkfifo site/pipe.html
printf '<img src="caf%%E9%%0Aremove x"><embed src=pipe.html><embed src=%0300d.css>' 0 > blog/a.html
expect_exit 0 publish site blog blog --allow-missing
test "$(grep -c 'refers to' err) $(wc -l < err)" = "2 2"
expect_exit 0 owners site
expect_text out 'used by a.html, owned by blog'
test ! -s err

# Whatever a person left in an older version's staging folder is rescued as it is.
mkdir -p site/.sitepub/staging/0/notes
echo mine > site/.sitepub/staging/0/notes/today
ln -s nowhere site/.sitepub/staging/1
mkfifo site/.sitepub/staging/removed
expect_exit 0 publish site styles styles
expect_text site/.sitepub/rescued/1/unknown/notes/today mine
test -L site/.sitepub/rescued/2/unknown
test -p site/.sitepub/rescued/3/unknown
test ! -e site/.sitepub/staging

# Output that can't be written is reported, and doesn't stop the publication.
echo four > styles/css/a.css
code=0
"$PROGRAM" publish site styles styles > /dev/full 2> err || code=$?
test $code = 101
expect_text site/css/a.css four
