# Reviews

Each review tells of the program as it was then. Bugs 1 and 3 to 6 have since been fixed, and 2 and 7 are open. The owner has settled all fifteen questions as the program behaves.

## 2027-01-09, at bfc3990
I read the code and its claims, and tried the built program on:
- about 95 odd pieces of HTML and CSS, odd and very long names, links, pipes, ACLs, an emptied ledger, and a site inside a site
- the edges of `--grace`, and holds that meet takeovers, collisions and pages
- 138 kills and disk errors in a publication with `--grace`, each followed by another builder's and by a rerun
- four builders at once, while a person made and deleted files
- 50,000 pages with 40 references each (10 s at most), a chain of 20,000 pages (3 s) and a page of 150 MB (1 s).

I didn't try a second user, NFS or a real power cut. There was no browser, so what one would load is worked out from the HTML standard.

### Bug 1: after an unclosed `<svg>`, an asset that a page loads is removed without warning
```sh
mkdir site styles; echo 1 > styles/hero.png
sitepub publish site styles styles
cat > site/promo.html <<'END'
<a href="/"><svg><use href="#logo"/></a>
<style>
li { list-style: url("data:image/svg+xml,<svg xmlns='http://www.w3.org/2000/svg'/>") }
body { background: url(hero.png) }
</style>
END
sitepub withdraw site styles
```
**Right:** hero.png stays. The author forgot `</svg>`, but in a browser `</a>` closes the SVG too, so the page works and loads hero.png. README.md says that pages are read as a browser would read them, bad markup included, and rule 4 keeps what they load.

**Seen:** `remove hero.png`, code 0 and no warning. Beforehand, `owners` lists no user for it. With `</svg>` put in, it lists promo.html.

Scripts are misread there too, in builders' pages as well. After `<div><svg><use href="#logo"/></div>`:
- `<script>s.startsWith("<!--")</script><img src=hero.png>` doesn't protect hero.png, which is then removed.
- `<script>e.innerHTML = "<img src=" + u + ">"</script>` is refused with `index.html refers to + u +`, though a script's text doesn't count.

### Bug 2: a leftover that nothing needs blocks another builder as "still in use"
```sh
mkdir site styles theme
echo 'p{src:url(f.woff)}' > styles/a.css; echo 1 > styles/f.woff
echo 'q{src:url(f.woff)}' > theme/a.css;  echo 2 > theme/f.woff
sitepub publish site styles styles
sitepub withdraw site styles --grace 1; sleep 2
sitepub publish site theme theme
```
**Right:** it's accepted. Both holds have run out, nobody owns either file and no page loads them, so this isn't a real collision. The font's only user is a stylesheet that this same publication replaces, or removes if theme has no a.css.

**Seen:** code 1 and `f.woff has different contents, left by styles and still in use`, again on a retry. After `sitepub withdraw site nobody`, the same command succeeds. It also happens without `--grace`, if a person's page kept a.css and was then deleted. Nothing is lost. The rule on changing a leftover, as it's written and proved, counts even a user that's due to go.

### For the owner to decide
I saw each of these. They follow the written rules, but could hurt.
1. **A withdrawn page can stay live for the whole grace, with no word.** Declare `{"app.js": ["sale.html"]}`, or have `url(sale.html#blur)` in a stylesheet, and withdraw with `--grace`. It prints only `hold` lines, and the page stays. Should it go, or at least be named? (NOTES.md's first question.)
2. **A page's compressed copy is held.** sale.html goes and sale.html.gz stays, so a server that sends such copies may go on serving the page.
3. **A hold can block a publication for up to a year.** If a held stylesheet loads the held file `img`, nobody can publish `img/x` (NOTES.md's second question). Nor can another builder publish new contents for a held font that a held stylesheet loads. No option ends a hold.
4. **Any builder can overwrite a held file that nothing loads,** so cached pages get that builder's contents. If it then withdraws without `--grace`, the file goes at once.
5. **Assets that a working page loads are removed without warning** if the page:
   - has `<base href="https://your-own-site/">`, which turns off all of its references
   - is in UTF-16, or is in Latin-1 and loads `café.png`
   - is a link, or loads the asset through one, such as `cur.css -> v1.css`
   - isn't named as HTML (`x.php`), or uses `imagesrcset`, a script's `import` or a linked download. A person's page has no `--refs` to make up for these.
6. **A folder inside a site is accepted as a second SITE.** After `publish site/blog …`, `withdraw site/blog …` removes a picture that the outer site's published page loads. Should a SITE below another's `.sitepub` be refused?
7. **An empty build takes down all of its builder's pages,** with code 0, as when a builder fails after clearing its folder. `--grace` doesn't hold pages.

## 2027-01-09, a second review, at fc8f06d
The code is the same as in the review above. I read it, looked where that review didn't, and tried the built program on:
- older versions. 400 random histories without `--grace` gave the same answers as ff0a835, from before holds. In 400 more, two still older versions began the site and this one went on, with `--grace`. None lost a file or an asset, and each dry run matched its publication.
- a ledger or a journal that's cut short, an older version's crash, hard links, links in place of `.sitepub` and its staging folder, and a closed or full standard error
- files and folders that can't be read or written, or are being written, and a build or a site that changes during the wait for the lock
- about 70 more pieces of HTML and CSS, and 15 pages that were made to be slow to read (1.3 s at most)
- 30,000 folders with a page and a picture each, through a kill, holds and a change of folder to file (11 s at most). A path 1,500 folders deep took over a minute, but no real site has one.

For file modes I ran as root without its power to override them. A second user, NFS, a real power cut and a browser are still untried.

### Bug 3: after `<noscript><iframe …/></noscript>`, a page's assets are removed without warning
```sh
mkdir site styles; echo 1 > styles/hero.png
sitepub publish site styles styles
cat > site/promo.html <<'END'
<body><noscript><iframe src="https://example.com/ns.html"/></noscript>
<img src="hero.png">
END
sitepub withdraw site styles
```
**Right:** hero.png stays, by rule 4. That's a tag manager's usual snippet, written as XML. By the HTML standard, a browser with scripts on skips to `</noscript>`, so the page works and loads hero.png.

**Seen:** `remove hero.png`, code 0 and no warning. Nothing after the snippet counts, and it usually comes first in the body. With `></iframe>` in place of `/>`, hero.png stays. An unclosed `<iframe>` or `<style>` inside `<noscript>` hides the rest of the page too.

### Bug 4: a run that waited for the lock removes a page that its builder has just published
```sh
mkdir site pages; echo 1 > pages/a.html
flock -s site sleep 1 & sleep 0.1                 # a backup, or another builder
sitepub publish site pages pages & sleep 0.2      # the builder runs on each save
echo 2 > pages/b.html
sitepub publish site pages pages; wait
```
**Right:** the site has a.html and b.html, or one run fails and says that the build changed. Both runs name the same folder, which has b.html before either gets the lock. Running them one after the other, in either order, leaves it in the site.

**Seen:** in 9 of 20 tries, the later run prints `add a.html` and `add b.html`, and then the earlier one prints `remove b.html`. Both give code 0. The page is off the site until that builder publishes again.

### Bug 5: a person's file that a builder once shared can stop every builder
```sh
mkdir site old scripts; echo 1 > scripts/app.js
echo 1 | tee site/visits.csv > old/visits.csv
sitepub publish site old old; sitepub withdraw site old    # shares it, and gives it up
truncate -s 200M site/visits.csv
timeout 4 sh -c 'while :; do echo x >> site/visits.csv; sleep 0.02; done' & sleep 0.2
sitepub publish site scripts scripts
```
**Right:** `add app.js`, which is what happens without the third line. The file is a person's, sitepub never wrote it and no builder owns it. It's neither a leftover nor this builder's own, which are the files that NOTES.md lets a publication stop for.

**Seen:** code 2 and `site/visits.csv: it has changed since it was read`, on each of three tries, and from `owners site` too. If such a file is unreadable instead, every publication and withdrawal gives code 2 and `access is denied`, where README.md promises a warning for a page, and to go on. Any site that was there before sitepub can have such files, since a builder's first publication shares what's identical.

### Bug 6: recovering without a good journal takes gigabytes, and on a large site blocks everyone
```sh
mkdir site pages; for i in $(seq 8000); do echo $i > pages/$i.html; done
strace -f -o /dev/null -e inject=renameat2:signal=KILL:when=10 sitepub publish site pages pages
truncate -s -10 site/.sitepub/staging/journal.json
sitepub withdraw site styles
```
**Right:** it takes a second or so, as it does with the journal whole (0.3 s and 13 MB). NOTES.md provides for a damaged journal, and for an older version's crash.

**Seen:** 28 s, 9.5 GB of memory and 4 GB written to the site's disk, for 39 KB of pages. Twice the pages take four times as much. Nothing need be damaged: it's the same if the run that was killed was an older version's (ee6431d). With 20,000 pages after such a crash, I stopped it as it passed 10 GB, and so again on a retry. At that rate it needs 60 GB, and no builder can publish until it's through. The older version recovered that site in 3 s.

### Bug 7: a person's page that a builder once shared keeps assets that it no longer loads
```sh
mkdir site styles pages; echo 1 > styles/v1.css
sitepub publish site styles styles
echo '<link rel=stylesheet href=v1.css>' | tee site/about.html > pages/about.html
sitepub publish site pages pages; sitepub withdraw site pages
echo '<p>Plain' > site/about.html
sitepub withdraw site styles
```
**Right:** `remove v1.css`, as without the fourth line. Nothing loads it, so rule 4 has it go. NOTES.md says that a found reference lasts until its builder drops the file. Its exception is for a published file that was edited, and this one was always the person's.

**Seen:** v1.css stays, and `owners` says `used by about.html`, and also `about.html: added by hand, but edited by hand`. Another builder's v1.css is refused as "still in use". Nothing is lost.

### More for the owner to decide
I saw each of these too.

8. **Declared references are easily lost, with no word.** With `--refs a.json --refs b.json`, only the last counts. And one publication that forgets `--refs` cancels them all, and removes the leftovers that they kept.
9. **A folder that you've made private becomes public.** Publish `members/a.html`, run `chmod 2750 site/members`, then withdraw and publish again. The folder is removed and made anew, with mode 755. Should one whose permissions were changed by hand stay?
10. **A private folder's pages can be read in `.sitepub`.** The draft of a page for a folder with mode 700 is readable by every user of the machine, and after a kill it stays until the next publication.
11. **One leftover that can't be removed fails every builder.** If a program keeps it open for writing, or its folder is read-only, each publication gives code 3 and says to run it again, which doesn't help. For the open file, it says "it has changed", though it hasn't.
12. **Any builder can change a leftover under another's page, in two steps.** It publishes the same contents, and then new ones. NOTES.md calls that handing over, but nobody has to agree to it.
13. **A page that a person saves during a publication doesn't protect its assets.** They're removed without warning, as README.md allows, and a large build makes that time long.
14. **If SITE is renamed and made anew while a run waits for the lock,** the run publishes into the old folder, with code 0.
15. **A mistyped builder is no error.** `withdraw site stlyes` gives code 0 and takes none of its pages down. And a build's `.git` and `.env` are published like any other files.
