# sitepub

sitepub lets several independent builders publish into one website folder without deleting each other's work. A site's styles, scripts and pages are often built by separate tools, and if they all write into one folder, each one's cleanup removes the others' files.

With sitepub, each builder writes into a folder of its own, and then hands over that whole folder. sitepub remembers who owns each path, and refuses a publication that would collide with someone else's file. It installs assets before the pages that use them, and removes an old file only when nothing refers to it any longer. It leaves alone the files that people add or edit by hand. It runs on Linux.

## Getting started
Build the program, put it on your PATH, and go to an empty folder.
```sh
stet build -o tmp/sitepub
export PATH="$PWD/tmp:$PATH"
cd "$(mktemp -d)"
```

In this example, one builder makes a stylesheet and another makes a page that uses it. Each publishes its own folder into `site`. The lines that begin with `$` are the ones to type.
```console
$ mkdir -p site build/styles/css build/pages
$ echo 'p {}' > build/styles/css/v1.css
$ echo '<link rel=stylesheet href=css/v1.css>' > build/pages/index.html
$ sitepub publish site styles build/styles
add css/v1.css
$ sitepub publish site pages build/pages
add index.html
```

Now the stylesheet gets a new name. The old file stays in the site, because the page still uses it.
```console
$ mv build/styles/css/v1.css build/styles/css/v2.css
$ sitepub publish site styles build/styles
add css/v2.css
$ sitepub owners site css/v1.css
css/v1.css: left by styles
  used by index.html, owned by pages
```

Once the page has moved on, the old file goes.
```console
$ sed -i s/v1/v2/ build/pages/index.html
$ sitepub publish site pages build/pages
replace index.html
remove css/v1.css
```

sitepub keeps its records, which are called the *ledger*, in `site/.sitepub`. Tell your web server not to serve that folder.

## Everyday use
    sitepub publish SITE BUILDER BUILD [--refs FILE] [--allow-missing] [--grace SECONDS] [--dry-run]
    sitepub withdraw SITE BUILDER [--grace SECONDS] [--dry-run]
    sitepub owners SITE [PATH...]

- `publish` makes the files in the folder BUILD this builder's whole part of SITE. Those files are its *outputs*. BUILDER is any name that you choose, and SITE has to exist already.
- `withdraw` gives up all of a builder's files.
- `owners` says who owns the files at or below each PATH, and what uses them. With no PATH, it lists all that was published.
- `--dry-run` prints what would change, and changes nothing.

A published file that no builder owns any longer is a *leftover*. It stays while any file in the site refers to it, and the publication that ends its last reference removes it, whoever left it.

Builders share a file if they publish the same contents at the same path. None of them can change it until the others have dropped it. Different contents at one path are refused, and so is a file where someone else needs a folder.

| Exit code | Meaning |
|-|-|
| 0 | The command is done, and what it wrote is on the disk. |
| 1 | It was refused, for the reasons that it lists, and nothing changed. For `owners`, a path isn't in the site. |
| 2 | The input was wrong, the build changed, or a file couldn't be read or copied. The site's files didn't change. |
| 3 | It stopped partway. Run the command again to finish, as you would after a kill or a power cut. |
| 101, 141 | Its output couldn't be written, or its pipe was closed. A publication prints last, so it's done all the same. A bug also gives 101, and says so. |

### How references are found
sitepub reads each file whose name ends in `.html`, `.htm` or `.css`, in upper or lower case, much as a browser would. Bad bytes and bad markup are not errors.
- In HTML, it finds the `src` of script, img, source, video, audio, track and embed, each address in the `srcset` of img and source, and the `poster` of video. It finds the `href` of a link whose `rel` includes stylesheet, icon, apple-touch-icon, preload, modulepreload or manifest. It also reads the CSS in style elements and attributes.
- In CSS, it finds `url(…)` and `@import`.

An address loses its `?query` and `#fragment`, and escapes such as `%20` are decoded. An address that begins with `/` starts from the top of SITE. Any other starts from the file's own folder, or from the page's first `<base href>`.

If an output refers to something that isn't a regular file in the site or the build, the publication is refused. With `--allow-missing` you get a warning instead, and the file is protected once it arrives.

Every page and stylesheet in the site protects what it loads, including those that people add or edit by hand. So sitepub searches the whole site for `owners`, and before it removes or holds a file or changes another builder's leftover. Other publications skip that search.

### Declaring other references
sitepub can't see what a script fetches or what a link points to. Declare those references with `--refs`, which takes a JSON file, or `-` for standard input. Each key is a file in the build, and its value lists the files that it needs, as paths from the top of the site.
```console
$ mkdir build/scripts
$ echo 'fetch("prices.json")' > build/scripts/app.js
$ echo '[]' > build/scripts/prices.json
$ echo '{"app.js": ["prices.json"]}' > scripts.json
$ sitepub publish site scripts build/scripts --refs scripts.json
add prices.json
add app.js
```
Declared references add to those that are found. Pass them every time you publish. A declared file has to be there, even with `--allow-missing`.

### Keeping old assets for a while
A cache may go on serving a page after it's replaced, and that page still needs its old assets. With `--grace SECONDS`, from 0 to 31536000, each asset that the command would remove is *held* for that long instead. This goes on from the example above.
```console
$ echo '<p>No styles' > build/pages/index.html
$ sitepub withdraw site styles
$ sitepub publish site pages build/pages --grace 3600
replace index.html
hold css/v2.css
```
- The `hold` lines come last, sorted. `owners` shows when each hold ends, by the system's clock.
- Nothing runs in the background. The first publication or withdrawal after a hold runs out treats the file as any other leftover, and doesn't hold it again.
- A page (`.html` or `.htm`) gets no hold. A file that's in an output's way gets none either, and loses any that it has.
- A held file keeps what it refers to, even if that's a page.
- Publishing the held path again, or an output that refers to it, cancels the hold.

### Running builders at the same time
Builders take turns by a lock, and wait for it as long as it takes. The lock is an flock on SITE, so `flock -s site rsync …` copies the site between publications. A publication isn't all or nothing: a visitor may see some old files and some new ones, but each file is whole.

A run reads its build before it takes the lock. If the build has changed by the time the run has the lock, it stops with code 2 and changes nothing, even if it's a dry run.

### Permissions
A new file gets the group, mode and ACL that it would have if you had made it in that folder by hand, even if you aren't in the folder's group. A replaced file keeps its own. If sitepub can't arrange that, it warns you and names the folder.

### Rescued edits
If you save a file just as sitepub replaces or removes it, your file is put back. If the run dies or fails in that instant, the next publication or withdrawal that isn't refused moves your file, link or folder to `SITE/.sitepub/rescued/N/PATH`, and says so on standard error. N is the lowest free number.

What's there isn't part of the site, and sitepub never changes it. Every command that succeeds reminds you of that folder until you've emptied it, numbered folders and all.

## Limits
These are the cases where sitepub may not do what you'd expect. NOTES.md has the finer rules.

### Mistakes that it doesn't catch
- An empty build withdraws everything that its builder had published.
- A mistyped builder is no error. It's taken for a new builder, so withdrawing it takes none of the real one's files down.
- Everything in a build is published, including a `.git` or a `.env`.
- Only the last `--refs` counts, and leaving it out cancels the builder's own declared references.
- A site inside another site isn't refused, and the outer one's pages protect nothing in it.
- If two runs of one builder name different folders, the last to get the lock wins, whichever began first.

### References that it doesn't find
A reference that's neither found nor declared protects nothing.
- Scripts aren't read, so their imports and whatever they fetch aren't found. Neither are downloads and other `<a href>` links, frames, a manifest's icons, an SVG's `href`, `imagesrcset`, or plain strings in `image-set(…)`. A page with another kind of name, such as `x.php`, isn't read at all.
- An address that has a scheme or begins with `//` is ignored, even if it names your own site. If a page's base is like that, all of the page's addresses are ignored.
- `/` is taken for the top of SITE, even if SITE is served below that. A server's rewrites and index pages aren't known, and symbolic links in the site aren't followed.
- Every page is read as UTF-8, even if it's in another encoding. Each is held in memory while it's read.
- A `<noscript>` ends at the first `</noscript>`, even one in a comment or an attribute, as it does with scripts on. Its contents are read as a page of their own, so what's left open in it, such as an `<iframe/>`, hides the rest of those contents.
- An SVG or MathML that isn't closed ends with an element around it, as in a browser, and not at a stray end tag, `</form>` or `</body>`. But sitepub doesn't follow all of a browser's repairs of bad nesting. It leaves out those for tags in a table but outside its cells, for a form in a form or a template, for tags in a `<select>` or a frameset, and for formatting such as `<b>` that overlaps a table or several other elements. After those, an unclosed SVG may end in the wrong place, and references may be missed or imagined.
- If a page or a folder can't be read, sitepub warns you, and only the references in the ledger count for it.
- A person's page protects what it refers to when the command looks. One that's saved later in that run may be too late.

### Leftovers and holds
- A leftover whose only user is itself due to go can block another builder as "still in use", until another publication clears them both.
- A person's page that a builder once shared keeps the assets that it loaded then, even after it stops loading them.
- A leftover that's open for writing when it's due to go gives every builder code 3.
- A page's `.gz` copy is held, though the page goes. A server that sends such copies may go on serving the page.
- If a held file refers to one that's in an output's way, the publication is refused. No option ends a hold early.

### Private folders and permissions
- A private folder that sitepub made loses its mode if it's emptied and made again.
- Drafts for a private folder aren't private. A file is first copied into `.sitepub`, where its folder's mode doesn't shield it, and after a kill it stays there until the next publication. A rescued file isn't shielded by its old folder either.
- Some users and disks can't pass a folder's group on. The file then gets what `.sitepub` passes on, with the warning described above. For example, that happens if you aren't in a setgid folder's group and its default ACL denies the owner `x`.
- sitepub knows POSIX ACLs and NFSv4's, though those are untried. It doesn't look at others, such as SMB's, and doesn't warn of them.

### Machines and disks
- SITE has to be all on one file system, which tells upper case from lower.
- All builders have to run on one machine, since a lock on an NFS or SMB folder may not keep others out.
- Builders that run as different users need to be able to write each other's files and folders, as they can with a shared group and umask 002.
- On a disk that can't swap two files, such as NFS, a person's write in the last instant before a replacement is lost.

### Older versions
- Upgrade all builders together. An older sitepub takes the ledger for a damaged one if it has holds, or notes a page that keeps a leftover. It also clears away an edit that's waiting to be rescued.
- An older version's pages protect what they load. But if one is deleted by hand, it keeps only its declared references until it's published again.

## What is proved and what is only tested
`stet prove --thorough` checks the proofs, and `stet test --thorough --scripts` runs the tests.

The proofs cover what sitepub decides, given its ledger and what it saw on the disk, and the order in which it acts. Reading the command line, the build and the site is only tested. So are finding references, loading and saving the ledger, and the file operations themselves.

### Proved of every publication that's accepted
These are stated in src/promises.stet, and proved in src/plan.stet.
- It never replaces or removes another builder's file, a person's file, or one that was edited since it was published. A person's file stays theirs even if a builder shares it.
- Other builders keep their files, with the same contents and references. A builder can't cancel a reference that another declared for a file, even by sharing the file, taking it over or becoming its only owner.
- It collides with nothing. No other builder or person has different contents at an output's path, a file or a link where it needs a folder, or a folder where it needs a file.
- It only removes folders that the ledger lists as sitepub's, and never adds a person's folder to that list. The list goes by name, so if you delete such a folder and make it again, it's still sitepub's.
- The builder stops owning what it has left out. Each output is written unless it's there already, and its declared and found references are recorded. Each of those leads to a file that's there afterwards, except for a found one with `--allow-missing`.
- It removes no file that's still in use. A file is in use if an output or any other file that stays in the ledger refers to it, or if a page or a stylesheet that stays was seen to load it. An unedited leftover that's neither in use nor held does go.
- It only changes a leftover if this builder left it, or if nobody else's file uses it. That counts the pages that were read, and builders' files that were deleted by hand.

### Proved of holds
- A held file isn't removed or replaced while its hold lasts. The hold ends just when it has run out, the file has gone or is in an output's way, or an output has its path or refers to it. Until then its end doesn't move.
- With `--grace`, the only files that are removed are pages, files in an output's way, and files whose hold has just ended. None of those gets a hold.
- Only leftovers get a hold, and only with `--grace`. A person's file never gets one. A new hold lasts at least the whole grace.
- There's one exception. A builder that was interrupted while giving or cancelling a hold may give it afresh, though never a shorter one.

### Proved of the steps
These are in src/schedule.stet, src/publisher.stet and src/rescue.stet.
- Nothing is written in a dry run or after a refusal.
- A publication or a dry run decides nothing until it has taken the lock, and has then passed the check of its build.
- No file is removed unless the site has been searched for pages.
- If an asset and a page that refers to it are both written, the asset comes first. An asset is removed only after such a page has been removed or replaced.
- Files that refer to each other in a circle are the exception. If all are added, all replaced or all removed, they may come in any order. In any other circle, a new page may come before an asset's new contents, but never before a new asset.
- Before the first step, sitepub saves what the next run would need to recover and to rescue your edits. It saves the final ledger after the last step, and only succeeds if it has made every write and removal.
- Files enter and leave the site through a staging folder, where a crash can leave your edit. That folder is only emptied after the rescue has run. Once the steps have begun, it isn't emptied until the final ledger is saved.
- The rescue only deletes a file that its check has just taken for sitepub's own.

### Proved of the ledger after a crash
These are in src/recovery.stet. They hold whatever is on the disk, and even if the run that crashed was itself recovering.
- Other builders keep their files and references. An output that arrived is its builder's, with its references. Any other published file keeps its owners and references.
- A hold that the run wasn't ending still lasts. A leftover that it was going to hold is held, from when the run began. A file that the builder was only now giving up is still that builder's, and isn't held.
- A file that's neither an output nor as it was published counts as a person's. sitepub's folders stay its own, along with those that it was making.

### Checked on every call
Each file is hashed again as it's copied from the build, and is compared with the ledger again just before it's replaced or removed. A library finds the circles of references, and its answer is checked before the site changes.

### Only tested
- Fair publications are accepted, apart from the cases under Limits, and running an interrupted one again finishes it.
- The right references are found and warned of, the search reads every page, and a small publication doesn't search. The reading of HTML and CSS wasn't compared with a real browser's.
- The check of a build notices every change, and the lock keeps runs apart.
- Each edited page that matters to the order is read. Folders come in the right order, and so do two files that are linked only through a third that doesn't change.
- The right unreadable files and folders stop a command. A person's file that's no longer shared stops no more than one that never was.
- A builder can take back a reference of its own.
- Leftovers that only refer to each other go, and so do emptied folders.
- A new hold is counted from the last step and is no longer than the grace, and a file that's still in use gets none. A page is told by its name, the interrupted builder is known, and the `hold` lines are right.
- The order of the steps and each saved ledger survive a power cut.
- The rescue tells your edits from sitepub's own files, and moves them to safety. If its journal of the steps is damaged, the work grows only in step with the site.
- What `owners` prints is right.
- New files get the right permissions or a warning, and nothing stray stays. A user who isn't in a folder's group is only tried on a simulated disk.

Most tests run the whole program on a simulated machine. Random histories of builders, people, kills and power cuts are compared with a plain model (src/history.tests). The tests in src/scenes/ take one subject each, and some try a disk fault, a kill, a power cut or a person's write at every file operation.

The scripts in test/ use real processes, and sites of up to 50,000 pages. One of them needs Python 3. slow/recovery.sh, which is run by hand, recovers a site of that size without a good journal. A second real user, NFS and a real power cut are untried.
