# Notes

## Open questions
- **Who clears a leftover?** The spec says that one builder never removes another's file, and that obsolete files linger while referenced. Here a file stops being a builder's once that builder leaves it out, so whichever publication ends its last reference clears it. The other reading would keep it until its last owner publishes again.
- **May a page refer to something that isn't there yet?** Here it may not, since assets have to come before their pages. So the style builder has to publish before the page builder does.
- **What does a page that was added by hand need?** Nobody declares its references, and files aren't parsed, so it protects nothing. To declare them, publish a copy of it under a builder name of its own.

## Rules that must always hold
1. No other builder's publication removes or changes my files.
2. A file that I added or edited by hand is never removed or overwritten.
3. Different contents at one path, or a file where a folder is needed, stop the publication before anything changes.
4. An asset is never cleared away while a file in the site refers to it, and it does go once none does.
5. A page never goes live before the assets that it uses.
6. I can find out who owns any path, and why a leftover is still there.
7. These rules hold when builders run at the same time, and when one is killed or loses power.
