# Reviews

## 2027-01-09, at bfc3990
I read the code and its claims, and tried the built program on:
- about 95 odd pieces of HTML and CSS, odd and very long names, links, pipes, ACLs, an emptied ledger, and a site inside a site
- the edges of `--grace`, and holds that meet takeovers, collisions and pages
- 138 kills and disk errors in a publication with `--grace`, each followed by another builder's and by a rerun
- four builders at once, while a person made and deleted files
- 50,000 pages with 40 references each (10 s at most), a chain of 20,000 pages (3 s) and a page of 150 MB (1 s).

I didn't try a second user, NFS or a real power cut. There was no browser, so what one would load is worked out from the HTML standard.

### Bug 1: after an unclosed `<svg>`, an asset that a page loads is removed without warning
```sh
mkdir site styles; echo 1 > styles/hero.png
sitepub publish site styles styles
cat > site/promo.html <<'END'
<a href="/"><svg><use href="#logo"/></a>
<style>
li { list-style: url("data:image/svg+xml,<svg xmlns='http://www.w3.org/2000/svg'/>") }
body { background: url(hero.png) }
</style>
END
sitepub withdraw site styles
```
**Right:** hero.png stays. The author forgot `</svg>`, but in a browser `</a>` closes the SVG too, so the page works and loads hero.png. README.md says that pages are read as a browser would read them, bad markup included, and rule 4 keeps what they load.

**Seen:** `remove hero.png`, code 0 and no warning. Beforehand, `owners` lists no user for it. With `</svg>` put in, it lists promo.html.

Scripts are misread there too, in builders' pages as well. After `<div><svg><use href="#logo"/></div>`:
- `<script>s.startsWith("<!--")</script><img src=hero.png>` doesn't protect hero.png, which is then removed.
- `<script>e.innerHTML = "<img src=" + u + ">"</script>` is refused with `index.html refers to + u +`, though a script's text doesn't count.

### Bug 2: a leftover that nothing needs blocks another builder as "still in use"
```sh
mkdir site styles theme
echo 'p{src:url(f.woff)}' > styles/a.css; echo 1 > styles/f.woff
echo 'q{src:url(f.woff)}' > theme/a.css;  echo 2 > theme/f.woff
sitepub publish site styles styles
sitepub withdraw site styles --grace 1; sleep 2
sitepub publish site theme theme
```
**Right:** it's accepted. Both holds have run out, nobody owns either file and no page loads them, so this isn't a real collision. The font's only user is a stylesheet that this same publication replaces, or removes if theme has no a.css.

**Seen:** code 1 and `f.woff has different contents, left by styles and still in use`, again on a retry. After `sitepub withdraw site nobody`, the same command succeeds. It also happens without `--grace`, if a person's page kept a.css and was then deleted. Nothing is lost. The rule on changing a leftover, as it's written and proved, counts even a user that's due to go.

### For the owner to decide
I saw each of these. They follow the written rules, but could hurt.
1. **A withdrawn page can stay live for the whole grace, with no word.** Declare `{"app.js": ["sale.html"]}`, or have `url(sale.html#blur)` in a stylesheet, and withdraw with `--grace`. It prints only `hold` lines, and the page stays. Should it go, or at least be named? (NOTES.md's first question.)
2. **A page's compressed copy is held.** sale.html goes and sale.html.gz stays, so a server that sends such copies may go on serving the page.
3. **A hold can block a publication for up to a year.** If a held stylesheet loads the held file `img`, nobody can publish `img/x` (NOTES.md's second question). Nor can another builder publish new contents for a held font that a held stylesheet loads. No option ends a hold.
4. **Any builder can overwrite a held file that nothing loads,** so cached pages get that builder's contents. If it then withdraws without `--grace`, the file goes at once.
5. **Assets that a working page loads are removed without warning** if the page:
   - has `<base href="https://your-own-site/">`, which turns off all of its references
   - is in UTF-16, or is in Latin-1 and loads `café.png`
   - is a link, or loads the asset through one, such as `cur.css -> v1.css`
   - isn't named as HTML (`x.php`), or uses `imagesrcset`, a script's `import` or a linked download. A person's page has no `--refs` to make up for these.
6. **A folder inside a site is accepted as a second SITE.** After `publish site/blog …`, `withdraw site/blog …` removes a picture that the outer site's published page loads. Should a SITE below another's `.sitepub` be refused?
7. **An empty build takes down all of its builder's pages,** with code 0, as when a builder fails after clearing its folder. `--grace` doesn't hold pages.
