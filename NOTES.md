# Notes

## Rules that must always hold
1. No other builder's publication removes or changes my files.
2. What I added or edited by hand is never destroyed. It stays in the site, or, if a publication dies or fails just as I write it, it's kept and I'm told where.
3. Different contents at one path, or a file where a folder is needed, stop the publication before anything changes.
4. An asset is never cleared away while a file in the site refers to it, and it does go once none does, unless it's held. That covers what any readable page or stylesheet loads, whoever wrote it.
5. A page never goes live before the assets that it uses, unless I allowed one to be missing or they refer to each other in a circle.
6. I can find out who owns any path, and why a leftover is still there.
7. Whoever could read a file that I made by hand in a folder can read one that I publish there, and nobody else can, unless I'm warned.
8. A held file isn't cleared away before its hold runs out or is cancelled or lost, whoever publishes meanwhile.
9. A run that waited for the lock never publishes an out-of-date build.
10. A file that I added by hand, and that no builder shares, never stops a publication that has nothing to do with it. The exception is an unreadable file just where an interrupted publication was about to write. That stops every builder with code 2, since it may be the interrupted builder's, and would lose its owner if it went unread.
11. These rules hold when builders run at the same time, and when one is killed or loses power.

## Other rules
### Builds
- A build holds only regular files and folders, isn't inside the site or around it, and has no `.sitepub` at its top. Its empty folders are ignored.
- A build has changed if its name no longer leads to the same files with the same contents. One that's written again identically hasn't.
- A `--refs` file that changes while a run waits for the lock doesn't stop the run, unless that file is in the build. The run publishes the references that it read.

### Owners and leftovers
- Files are told apart by their contents. So a file with exactly the bytes that were published at its path, or were being published when a run was interrupted, counts as the builder's, whoever put it there. An output that's there already isn't touched.
- A builder's path stays its own even if its file is deleted by hand, and its next publication restores the file. Until then the file keeps its assets, and `owners` lists it as a user that's missing.
- To hand a builder a file that a person added or edited, delete it and publish again.
- Anyone can take over a leftover by publishing the same contents. That builder then owns it and may change it, even while another builder's page uses it. Otherwise a leftover that's in use can be changed only by the builder who left it, or by the one builder whose files use it.
- A leftover whose last user is deleted by hand, or goes in a publication that's then interrupted, stays until anyone next publishes. `owners` lists no user for it.
- A builder may turn its own file into a folder, or the reverse, but only once no file that's staying refers to what has to go. That may take two publications.
- Links in the site are never replaced or removed.

### References
- An address is read as a browser reads it, so spaces around it and line breaks in it are dropped, and `\` is `/`. Its path is then read as a web server would, so `a//b` and `a%2Fb` are `a/b`. One that names a folder, or a place in `.sitepub`, is missing.
- A page's base applies to all of its addresses, even those above it, unless the `<base>` is inside a template or an SVG. Other addresses count inside those, and inside `<noscript>`.
- A missing reference is refused even if its output hasn't changed. So if two builders' new files refer to each other, one has to publish first with `--allow-missing`, or without declaring the reference.
- A reference that was found in a builder's file lasts until that builder changes or drops the file. A builder can take back one that it declared only for a file that's its alone. Once another builder has shared the file or taken it over, the references that it had last until it's replaced or removed, even if they were wrong.
- A file that a person added or edited keeps the references that it was shared or published with, even while its folder can't be entered. They count until it's deleted, or the builder who published them takes them back.

### Order
- The order of a publication counts what any page or stylesheet that its outputs lead to loads now, even one that was edited by hand. A published page that's only declared is read only if an edit to it could change the order, so only then is there a warning if it can't be. That may be every page that declared links lead to.
- Files that refer to each other in a circle come after all else that they use, and the new ones come before the replaced ones. Among the new ones, and among the replaced, assets still come first where they can. So a crash can leave a file without one that it uses only in a circle of files that are all new, or all obsolete.

### Holds
- `owners` leaves out the fraction of a second at which a hold ends. Setting the clock moves that end nearer or further, but doesn't bring back a hold that a publication has seen run out.
- A publication that's refused because a held file, or one that it would hold, refers to a file in an output's way goes through without `--grace` once any hold has run out.
- A file that was still in use at the first publication after its hold ran out may be held again, when a later command would remove it.
- Only an output's own references cancel a hold, so the font of a held stylesheet keeps its hold when a page takes the stylesheet back. A person's page cancels none.
- A held file that's edited by hand keeps its hold, and stays after it as any edited file does.

### What stops a command
- A publication stops with code 2 if it can't read a leftover, held or not, or a file of its own, or can't list a folder that it needs. Other builders' files in a folder that it can't list and doesn't need are taken to be there.
- A published file that was edited by hand, and then given up, is still a leftover. So it stops every builder while it's unreadable or being written.
- A person's file that no builder shares any longer stops a command only where one that was never shared would. `owners` still lists it, and calls it edited only if it can read it.
- If a person writes a file during a publication, or has it open for writing, the publication stops when it gets there, with code 3. Linux only says that a file is open for writing to its owner or root, and only on a local disk.
- Even a withdrawal needs room on the disk for a second copy of the ledger, and for the journal of its steps.
- A damaged ledger stops every command. If it's deleted, all of the site's files count as added by hand.

### Permissions
- If this user can't keep a replaced file's group, its permissions are narrowed. A dry run gives no warnings about permissions.
- To get a folder's group and default ACL, a publication may make an empty folder in it for an instant, named `.sitepub-` and 16 hex digits. After a crash, the next publication removes that, or names it if its user may not.

### After a crash
- An interrupted builder owns both its old files and the new ones that arrived, until it publishes again or withdraws. A folder that a person makes where the publication was about to make one counts as sitepub's.
- An interrupted publication has cancelled no hold but on an output that arrived.
- Each rescued entry gets a number of its own, and a number is free only if nothing has that name. A power cut can leave an entry under two names, and then both are kept. A rescued file keeps its permissions.
- A file in the staging folder that can't be read, or is open for writing, is rescued whatever it holds. If a rescue fails, the publication stops with code 2, and the edit waits for the next.
- After an older version's crash, or if the journal in the staging folder is damaged, the ledger has to say what was whose. If it can't tell an edit's path, it's rescued as `unknown`. If an older version died twice in a row, the second run's drafts may be rescued too, since they look like edits.
