# Notes

## Rules that must always hold
1. No other builder's publication removes or changes my files.
2. What I added or edited by hand is never destroyed. It stays in the site, or, if a publication dies just as I write it, it's kept and I'm told where.
3. Different contents at one path, or a file where a folder is needed, stop the publication before anything changes.
4. An asset is never cleared away while a file in the site refers to it, and it does go once none does, unless it's held. That covers what any readable page or stylesheet loads, whoever wrote it.
5. A page never goes live before the assets that it uses, unless I allowed one to be missing or they refer to each other in a circle.
6. I can find out who owns any path, and why a leftover is still there.
7. Whoever could read a file that I made by hand in a folder can read one that I publish there, and nobody else can, unless I'm warned.
8. A held file isn't cleared away before its hold runs out or is cancelled or lost, whoever publishes meanwhile.
9. A run that waited for the lock never publishes an out-of-date build.
10. A file that I added by hand, and that no builder shares, never stops a publication that has nothing to do with it. The exception is an unreadable file just where an interrupted publication was about to write. That stops every builder with code 2, since it may be the interrupted builder's, and would lose its owner if it went unread.
11. These rules hold when builders run at the same time, and when one is killed or loses power.

## Other rules
- SITE has to exist, so that a typo doesn't start a second site. It's all on one file system, and one that tells upper case from lower. All builders run on one machine, since a lock on an NFS or SMB folder may not keep out others. Builders that run as different users need to be able to write each other's files and folders, as with a shared group and umask 002.
- A build holds only regular files and folders, isn't inside the site or around it, and has no `.sitepub` at its top. Its empty folders are ignored, and an empty build is a withdrawal.
- A build has changed if its name no longer leads to the same files with the same contents. One that's written again identically hasn't.
- A `--refs` file that changes while a run waits for the lock doesn't stop the run, unless that file is in the build. The run publishes the references that it read.
- A replaced file keeps its own permissions, and an unchanged one isn't touched. If this user can't keep a replaced file's group, its permissions are narrowed, and its folder gets the same warning as for a new file. A dry run gives no such warnings.
- To get a folder's group and default ACL, a publication may make an empty folder in it for an instant, named `.sitepub-` and 16 hex digits. After a crash, the next publication removes that, or names it if its user may not.
- A publication waits for the lock for as long as it takes. It isn't all or nothing: a visitor may see some old files and some new, but each is whole.
- Even a withdrawal needs room on the disk for a second copy of the ledger, and for the journal of its steps.
- No owner may change a shared file. All but one of them have to drop it first.
- A reference that was found in a builder's file lasts until that builder changes or drops the file. A builder can take back a reference that it declared for a file that's its alone. Once another builder has shared the file or taken it over, the references that it had last until it's replaced or removed, even if they were wrong.
- A builder's path stays its own even if its file is deleted by hand, and its next publication restores the file. Until then the file keeps its assets, and `owners` lists it as a user that's missing.
- A leftover whose hold runs out, or whose last user is deleted by hand or goes in a publication that's then interrupted, stays until anyone next publishes. `owners` lists no user for it.
- A builder shares a person's file if the contents are identical, but the file stays that person's. To hand it over, delete it and publish again. The same goes for a published file that was edited by hand, and the references that it was published with count until it's deleted, or the builder who published them takes them back.
- Files are told apart by their contents. So a file with exactly the bytes that were published at its path, or were being published when a run was interrupted, counts as the builder's, whoever put it there.
- If a person writes a file during a publication, or has it open for writing, the publication stops when it gets there, with code 3. A write in the last instant before the file goes is put back, or is rescued if the run dies or fails just then. On a disk that can't swap two files, such as NFS, a write in the last instant before a replacement is lost. Linux only says that a file is open for writing to its owner or root, and only on a local disk.
- Each rescued entry gets a number of its own, and a number is free only if nothing has that name. A power cut can leave an entry under two names, and then both are kept.
- A file in the staging folder that can't be read, or is open for writing, is rescued whatever it holds. If a rescue fails, the publication stops with code 2, and the edit waits for the next.
- After an older version's crash, or if the journal in the staging folder is damaged, the ledger has to say what was whose. If it can't tell the path, the name is `unknown`. If an older version died twice in a row, the second run's drafts may be rescued too, since they look like edits.
- A rescued file keeps its permissions, but the folders above it are new. So, like a draft, it isn't shielded by the mode of its folder in the site.
- A file stops being a builder's once that builder leaves it out, so whichever publication ends a leftover's last reference clears it, or holds it if that one has `--grace`.
- A leftover that's in use can be shared by anyone. It can be changed only by the builder who left it, or by the one builder whose files use it.
- A builder that takes over a leftover, by publishing the same contents, owns it and may then change it, even while another builder's page uses it. That's how a file is handed over.
- Every page and stylesheet in the site protects what it refers to when a command looks, though it isn't published by being read. If one can't be read, or a folder can't, there's a warning, and only the references in the ledger count for it. Other builders' files in such a folder are taken to be there.
- A publication stops with code 2 if it can't read a leftover, held or not, or a file of its own, or can't list a folder that it needs.
- A published file that was edited by hand, and then given up, is still a leftover. So it stops every builder while it's unreadable or being written.
- A person's file that no builder shares any longer stops a command only where one that was never shared would. The references that it was shared with still count, even while its folder can't be entered. `owners` still lists it, and calls it edited only if it can read it.
- An address is read as a browser reads it, so spaces around it and line breaks in it are dropped, and `\` is `/`. Its path is then read as a web server would, so `a//b` and `a%2Fb` are `a/b`. One that names a folder, or a place in `.sitepub`, is missing.
- A page's base applies to all of its addresses, even those above it, unless the `<base>` is inside a template or an SVG. Other addresses count inside those, and inside `<noscript>`.
- An output's reference to a file that isn't there is refused, even if the output hasn't changed. `--allow-missing` makes that a warning, unless the reference is also declared, and it still counts. So if two builders' new files refer to each other, one has to publish first with that option, or without declaring the reference.
- A reference has to lead to a regular file. Links in the site are never followed, replaced or removed.
- The order of a publication counts what any page or stylesheet that its outputs lead to loads now, even one that was edited by hand. A published page that's only declared is read only if an edit to it could change the order, so only then is there a warning if it can't be. That may be every page that declared links lead to.
- Files that refer to each other in a circle can't each come first. They come after all else that they use, and the new ones come before the replaced ones. Among the new ones, and among the replaced, assets still come first where they can. So a crash can leave a file without one that it uses only in a circle of files that are all new, or all obsolete.
- A builder may turn its own file into a folder, or the reverse, but only once no file that's staying refers to what has to go. That may take two publications.
- Only folders that the publisher made are removed, once they're empty. It knows them by name, so it takes for its own a folder that a person makes again before the next publication, or makes where an interrupted one was about to.
- After an interrupted publication, its builder owns both its old files and the new ones that arrived, until it publishes again or withdraws.
- A hold starts once its publication has taken its last step, and `owners` leaves out the fraction of a second. Setting the clock moves its end nearer or further, but doesn't bring back one that a publication has seen run out.
- A held file keeps what it refers to, like any file in the site. So a page that it refers to stays until it goes, with no hold of its own. If it refers to a file that's in an output's way, the publication is refused, and goes through without `--grace` once any hold has run out.
- A file that was still in use at the first publication after its hold ran out may be held again, when a later command would remove it.
- Only an output's own references cancel a hold, so the font of a held stylesheet keeps its hold when a page takes the stylesheet back. A person's page cancels none.
- A held file that's edited by hand keeps its hold, and stays after it as any edited file does. One that's deleted by hand loses it at the next publication.
- An interrupted publication has already held the leftovers that it would have, from when it began, and has cancelled no hold but on an output that arrived. Its builder's next command may give a full new hold in place of one that it was giving or cancelling, but never a shorter one.
- A damaged ledger stops every command. If it's deleted, all of the site's files count as added by hand.
