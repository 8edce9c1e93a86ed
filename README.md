# sitepub

Lets independent builders publish into one site folder without deleting each other's work. Each builder writes into a folder of its own, and then submits all of it. sitepub finds what its pages and stylesheets refer to, shares identical files, refuses collisions, installs assets before the pages that use them, and removes a leftover once nothing refers to it.

Build it with `stet build -o tmp/sitepub`, and put that on your PATH.

    sitepub publish SITE BUILDER BUILD [--refs FILE] [--allow-missing] [--grace SECONDS] [--dry-run]
    sitepub withdraw SITE BUILDER [--grace SECONDS] [--dry-run]
    sitepub owners SITE [PATH...]

## An example
```sh
mkdir -p site styles/css pages
echo 'p {}' > styles/css/v1.css
echo '<link rel=stylesheet href=css/v1.css>' > pages/index.html
sitepub publish site styles styles                 # add css/v1.css
sitepub publish site pages pages                   # add index.html

# The stylesheet gets a new name. The old one stays, since a page uses it.
mv styles/css/v1.css styles/css/v2.css
sitepub publish site styles styles                 # add css/v2.css
sitepub owners site css/v1.css                     # css/v1.css: left by styles
                                                   #   used by index.html, owned by pages
sed -i s/v1/v2/ pages/index.html
sitepub publish site pages pages                   # replace index.html
                                                   # remove css/v1.css
```

| Exit code | Meaning |
|-|-|
| 0 | It's done, and what it wrote is on the disk |
| 1 | It was refused, for the reasons that it lists, and nothing changed. For `owners`, a path isn't in the site |
| 2 | The input was wrong, the build changed, or a file couldn't be read or copied. The site's files didn't change |
| 3 | It stopped partway. Run the command again to finish, as you would after a kill or a power cut |
| 101, 141 | Its output couldn't be written, or its pipe was closed. A publication prints last, so it's done all the same. 101 is also the code of a bug, which says so |

sitepub keeps its ledger in `SITE/.sitepub`, so tell your web server not to serve that. Its lock is an flock on SITE, so `flock -s site rsync …` copies the site between publications. NOTES.md has the finer rules.

A build is read before its run takes the lock. If a file has been added to it, removed or changed by the time the run has the lock, the run stops with code 2 and changes nothing, and so does a dry run. Between runs of one builder that name different folders, the last to get the lock wins, whichever began first.

## References
Files named `.html`, `.htm` or `.css`, in any case, are read as UTF-8, as a browser would read them. Bad bytes or markup are no error. These count:
- In HTML: `src` of script, img, source, video, audio, track and embed; each address in `srcset` of img and source; `poster` of video; `href` of a link whose `rel` includes stylesheet, icon, apple-touch-icon, preload, modulepreload or manifest; and the CSS in style elements and attributes.
- In CSS: `url(…)` and `@import`.

An address loses its `?query` and `#fragment`, and `%20` and the like are decoded. A leading `/` is SITE's top, and others start from the file's folder, or from the page's first `<base href>`. One that has a scheme or begins with `//` is ignored, and so are all of a page's if its base does.

If an output refers to something that isn't a regular file in the site or the build, the publication is refused. `--allow-missing` makes that a warning, and the file is protected once it arrives.

**People's pages count too.** Every page and stylesheet in the site protects what it refers to, whether it was added by hand, edited by hand or published by an older version. So sitepub reads them all for `owners`, and before it removes or holds a file or changes another builder's leftover. It warns of a page or a folder that it can't read, and goes on with the references in the ledger. Other publications don't search the site, even while a person's page keeps a leftover. They read the pages and stylesheets that their outputs lead to, so that an asset which an edited page loads still comes first. The ledger notes a page that keeps a leftover, and an older sitepub takes a ledger with that note for a damaged one, so upgrade all builders together.

**Anything else still needs `--refs`,** which adds to what's found. It takes a JSON object, or `-` for standard input. Each key is a file in the build, and its value lists the files that it needs, as paths from the top of the site. Pass it every time. A declared file has to be there, even with `--allow-missing`. The limits of what's found are:
- Scripts aren't read, so their imports and whatever they fetch aren't found. Nor are linked downloads and other `<a href>`, frames, a manifest's icons, an SVG's `href`, or plain strings in `image-set(…)`.
- An address with a scheme isn't found even if it names your own site, and `/` is taken for SITE's top even if SITE is served below that. A server's rewrites and index pages aren't known, and links in the site aren't followed.
- A `<noscript>` ends at the first `</noscript>`, even in a comment or an attribute, as it does with scripts on. Its contents are read as a page of their own, so what's left open in it, such as an `<iframe/>`, hides the rest of it.
- An SVG or MathML that isn't closed ends with an element around it, as in a browser, so not at a stray end tag, `</form>` or `</body>`. Some of a browser's repairs of bad nesting aren't followed: those of tags that are in a table but outside its cells, of a form in a form or a template, of tags in a `<select>` or a frameset, and of formatting such as `<b>` that overlaps a table or several other elements. After those, an unclosed SVG may end in the wrong place, and references may be missed or imagined.
- A page in another encoding is still read as UTF-8. Each is held in memory while it's read.
- A person's page protects what it refers to when the command looks. One that's saved later in that run may be too late.
- An older version's page that's deleted by hand keeps only its declared references, until it's published again.

## A grace period
If a cache goes on serving a page after it's replaced, pass `--grace SECONDS`, from 0 to 31536000. Each file that the command would remove, whoever left it, is then held for that long by the system's clock. It prints `hold PATH` for each, sorted, after its other lines.
```sh
sitepub publish site pages pages --grace 3600   # replace index.html
                                                # hold css/v1.css
sitepub owners site css/v1.css                  # css/v1.css: left by styles, held until 2027-01-09T13:00:00Z
```
- A page (`.html` or `.htm`, in any case) gets no hold. A file that's in an output's way gets none, and loses one that it has.
- A held file keeps what it refers to, even a page. If that's in an output's way, the publication is refused.
- Nothing runs in the background. The first publication or withdrawal after a hold runs out treats the file as any leftover, and doesn't hold it again.
- Publishing that path again, or an output that refers to it, cancels its hold. Nothing else lengthens or shortens one, except that a builder who was interrupted may give its holds afresh.

An older sitepub takes a ledger with holds for a damaged one, so upgrade all builders before any uses `--grace`.

## Rescued edits
If you save a file just as it's replaced or removed, it's put back. If the run dies in that instant, the next publication or withdrawal that isn't refused moves your file, link or folder to `SITE/.sitepub/rescued/N/PATH`, and says so on standard error. N is the lowest free number. sitepub never changes what's there, and it isn't part of the site. Every command that succeeds names that folder until you've emptied it, numbered folders and all.

Upgrade all builders together, since an older sitepub clears such an edit away. On a disk that can't swap two files, such as NFS, a write in the last instant before a replacement is still lost.

## Permissions
A new file gets the group, mode and ACL that it would have if you had made it in that folder by hand, even if you aren't in the folder's group. A replaced file keeps its own.

For that, sitepub may have to make an empty folder there and move it to `.sitepub`, with its setgid bit. If this user or this disk doesn't allow that, the file gets what `.sitepub` passes on, and a warning on standard error names its folder. That happens, for one, if you aren't in a setgid folder's group and its default ACL denies the owner `x`. The ACLs that it knows are POSIX's and, untried, NFSv4's. It doesn't look at others, such as SMB's, and doesn't warn of them.

## How sure it is
The proofs are about what sitepub decides, given its ledger and what it saw on the disk. They stop there. Reading the command line, the build and the site, finding references, loading and saving the ledger, and the file operations themselves are only tested. So a reference that sitepub fails to find protects nothing. REVIEWS.md has such cases.

Below, an *output* is a file in the build, and a *leftover* is a published file that no builder owns any longer.

**Proved of every publication that's accepted** (src/plan.stet):
- It never replaces or removes another builder's file, a person's file, or one that was edited since it was published. A person's file stays theirs even if a builder shares it.
- Other builders keep their files, with the same contents and references. Sharing a file, taking it over or becoming its only owner doesn't let a builder cancel a reference that another declared for it.
- It collides with nothing. No other builder or person has different contents at an output's path, or a file or link where it needs a folder, or a folder where it needs a file.
- It only removes folders that the ledger lists as sitepub's, and never adds a person's folder to that list. The list goes by name, so if you delete such a folder and make it again, it's still sitepub's.
- The builder stops owning what it has left out. Each output is written unless it's there already, and its declared and found references are recorded. Each of those leads to a file that's there afterwards, except for a found one with `--allow-missing`.
- It removes no file that's still in use: one that an output or any other file that stays in the ledger refers to, or that a page or stylesheet which stays was seen to load. An unedited leftover that's neither in use nor held does go.
- It only changes a leftover if this builder left it, or if nobody else's file uses it. That counts the pages that were read, and builders' files that were deleted by hand.

**Proved of holds,** in those publications:
- A held file isn't removed or replaced while its hold lasts. The hold ends just when it has run out, the file has gone or is in an output's way, or an output has its path or refers to it. Until then its end doesn't move.
- With `--grace`, only pages, files in an output's way, and files whose hold has just ended are removed. None of those gets a hold.
- Only leftovers get a hold, never a person's file, and none does without `--grace`. A new hold lasts at least the whole grace.
- There's one exception. A builder that was interrupted while giving or cancelling a hold may give it afresh, though never shorter.

**Proved of the steps** (src/schedule.stet, src/publisher.stet):
- Nothing is written in a dry run or after a refusal.
- A publication or a dry run decides nothing until it has taken the lock, and has then passed the check of its build. That the check notices every change is only tested.
- No file is removed unless the site has been searched for pages.
- If an asset and a page that refers to it are both written, the asset comes first. An asset is removed only after such a page has been removed or replaced.
- Files that refer to each other in a circle are the exception. If all are added, all replaced or all removed, they may come in any order. In any other circle, a new page may come before an asset's new contents, but never before a new asset.
- Before the first step, sitepub saves what the next run would need to recover and to rescue your edits. It saves the final ledger after the last step, and only succeeds if it has made every write and removal.
- The staging folder, where a crash can leave your edit, is only emptied after the rescue has run. Once the steps have begun, it isn't emptied until the final ledger is saved.
- The rescue only deletes a file that its check has just taken for sitepub's own (src/rescue.stet). That the check is right, and that the rest is moved to safety, are only tested.

**Proved of the ledger that's recovered after a crash** (src/recovery.stet), whatever is on the disk, and even if the run that crashed was itself recovering:
- Other builders keep their files and references. An output that arrived is its builder's, with its references. Any other published file keeps its owners and references.
- A hold that the run wasn't ending still lasts. A leftover that it was going to hold is held, from when the run began. A file that the builder was only now giving up is still that builder's, and isn't held.
- A file that's neither an output nor as it was published counts as a person's. sitepub's folders stay its own, with those that it was making.

**Checked on every call:** each file is hashed again as it's copied from the build, and each is compared with the ledger again just before it's replaced or removed. A library finds the circles of references, and its answer is checked before the site changes.

**Only tested:**
- That fair publications are accepted, and that running one again finishes it. REVIEWS.md has some that are refused.
- Which references are found and where they lead, the warnings about them, that the search reads every page, and that a small publication doesn't search. Pages are drawn at random with their end tags left out, but the reading of HTML and CSS wasn't compared with a real browser's.
- That each edited page which matters to the order is read, on random chains of files.
- That a person's file which is no longer shared stops no more than one that never was.
- That recovery without a good journal grows in step with the site. slow/recovery.sh, which is run by hand, tries 50,000 pages.
- That a new hold is counted from the last step and is no longer than the grace, and that a file that's still in use gets none. Also telling a page by its name, knowing which builder was interrupted, and the `hold` lines.
- That a builder can take back a reference of its own.
- That leftovers which only refer to each other go, and that emptied folders do.
- The order of folders, and the order of two files that are linked only through a third that doesn't change.
- That the order of the steps and each saved ledger survive a power cut, and the locking.
- All that `owners` prints.
- New files' permissions, the warnings, and that nothing stray stays. The tests of a user who isn't in a folder's group use the simulated disk alone.

Random histories compare the site, the printed steps, dry runs and `owners` with a plain model. They have nested folders, found and missing references, holds, people's pages, files, folders and links, and kills and power cuts, even during recovery. A few fixed publications also get a disk fault, a kill or a power cut at each file operation, and one gets a second command, or a person's file, folder or link. A person's last-instant write is followed by each such failure, and so is its rescue. Other histories have builders who disagree about a file's references. The scripts in test/ use real processes and sites of up to 50,000 pages. One holds 20,000 files by the real clock, and one, which needs Python 3, compares new files with hand-made ones under random groups, ACLs and umasks.
