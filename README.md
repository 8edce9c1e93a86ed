# sitepub

Lets independent builders publish into one site folder without deleting each other's work. Each builder writes into a folder of its own, and then submits all of it, with the paths that its files refer to. sitepub shares identical files, refuses collisions, installs assets before the pages that use them, and removes a leftover once nothing refers to it.

Build it with `stet build -o tmp/sitepub`, and put that on your PATH.

    sitepub publish SITE BUILDER BUILD [--refs FILE] [--dry-run]
    sitepub withdraw SITE BUILDER [--dry-run]
    sitepub owners SITE [PATH...]

## An example
```sh
mkdir -p site styles/css pages
echo 'p {}' > styles/css/v1.css
echo '<link rel=stylesheet href=css/v1.css>' > pages/index.html
echo '{"index.html": ["css/v1.css"]}' > pages.json
sitepub publish site styles styles                 # add css/v1.css
sitepub publish site pages pages --refs pages.json # add index.html

# The stylesheet gets a new name. The old one stays, since a page uses it.
mv styles/css/v1.css styles/css/v2.css
sitepub publish site styles styles                 # add css/v2.css
sitepub owners site css/v1.css                     # css/v1.css: left by styles
                                                   #   used by index.html, owned by pages
sed -i s/v1/v2/ pages/index.html pages.json
sitepub publish site pages pages --refs pages.json # replace index.html
                                                   # remove css/v1.css
```
`--refs` takes a JSON object, or `-` for standard input. Each key is a file in the build, and its value lists the files that it needs, as paths from the top of the site. Pass it every time, since sitepub doesn't parse your files, and protects only what's declared.

| Exit code | Meaning |
|-|-|
| 0 | It's done, and on the disk |
| 1 | It was refused, for the reasons that it lists, and nothing changed. For `owners`, a path isn't in the site |
| 2 | The input was wrong, or a file couldn't be read or copied. The site's files didn't change |
| 3 | It stopped partway. Run the command again to finish, as you would after a kill or a power cut |

sitepub keeps its ledger in `SITE/.sitepub`, so tell your web server not to serve that. Its lock is an flock on SITE, so `flock -s site rsync …` copies the site between publications. NOTES.md has the finer rules.

## How sure it is
**Proved,** given the ledger and what was seen on the disk:
- A publication never decides to replace or remove a file that another builder owns, that the ledger doesn't know or marks as a person's, or that has changed since it was published.
- It never decides to remove a file that one of its own outputs, or any file that stays in the ledger, refers to. Other builders' files stay in the ledger with their owners and references.
- It's refused if another builder or a person has different contents at an output's path, or if another builder has a file where it needs a folder, or the reverse.
- Nothing is written in a dry run or after a refusal.

**Checked on every call:** each file is hashed again as it's copied from the build, and each is compared with the ledger again just before it's replaced or removed.

**Only tested:** reading the disk, splitting paths into folders, marking a shared file as a person's, and carrying out the steps; that fair publications are accepted and leftovers do go; the order of the steps; a person's file or folder where the other kind is needed; `owners`; and the locking and recovery. The tests compare random histories with a plain model, and try kills, power cuts, disk faults, a second command and an edit by hand at a publication's file operations. The scripts in test/ use real processes and a large site.
