# Reviews
The owner has settled all nine questions below. Merges no longer cost more for a path's names (5, 8 and 9), README.md has a rule and commands for backups (4, 6 and 7), and the rest stay as they are.

## 2027-01-07, at f5236d8, after `ALIAS` was added
**No bug found.**

### What was tried, on the built server
- 56,000 random requests of all seven kinds, against a separate model in exact integers, with 200 kills and shutdowns among them. They had ties, the limits of each number, merged paths, and names such as `..` and `report`. Every reply matched.
- 16 clients reporting and merging at once, killed or stopped while busy 12 times. None of 320,000 acknowledged heights was missing, by either name. Two clients also gave the same 1000 names to different paths, and each name went to just one.
- Odd lines, whole and a byte at a time: tabs, CR, NUL, non-ASCII, numbers of 900 digits, 1023 to 1025 bytes, HTTP, and a connection closed for writing.
- Memory filled at limits from 16 to 256 MB with spots, paths and aliases, and then restarted at the same limit. Full data from the build before `ALIAS` opens too, and so does its crashed log with `DATA_NEW_RULES=1`.
- A file that can't grow, a second server on the same data, data behind a link, and data that's cut short, changed, moved or removed.
- Links over 100,000 spots, which took 10 ms each. With 40 planners asking flat out, a new crew waited 0.3 seconds.

A power failure, a failing sync and the timeouts weren't tried. The project's simulations cover those.

### For the owner to decide
Each of these was seen, and could hurt a user. README.md or NOTES.md already names all but 4 and 6.

1. **Should one mistaken `ALIAS` be able to mix two real paths for good?** This is the open question in NOTES.md. After `REPORT mesa 340 26` and `REPORT lake 100 0`, `SIGHT lake 0 20 1000 20 5.8` gets `CLEAR 490 0 17.827`. `ALIAS mesa lake` gets a plain `OK`, and the same question then gets `BLOCKED 340 26 -8.059`, for a tree that isn't on that path.
2. **Should `CLEARS` still say `YES` for an unknown name?** With that tree on `mesa`, `CLEARS msea 20` gets `YES`. An alias only helps for the names that someone has entered. This was settled before, and is the one way found to get an unsafe answer by a typing mistake alone.
3. **Should any client be able to shut out the rest?** There's no sign-in or quota. With 128 files allowed, one client held all 80 connections, and a crew got `RETRY too many connections`. With 32 MB, 523,000 reports from one client filled the memory, and nothing can be deleted.
4. **Should README.md warn against moving the data while the server runs?** The server takes a moment to notice. After `mv data old; cp -r old data`, `REPORT mesa 500 31` at once got `OK`, but was only saved in `old`. After a restart on `data`, `TALLEST mesa 0 999` got `HEIGHT 26`. Reports that come 3 seconds after the move get `RETRY`, and the server logs why.
5. **Will paths ever be merged in bulk?** The time grows with the square of their number. With `site-N` and `hop-N` each holding a report, `ALIAS hop-N site-N` took 0.2 seconds for 10,000 pairs, 16 for 100,000 and 72 for 200,000. Other clients waited 0.2 seconds at most. If the names hold no reports, 200,000 take 1.6 seconds.
6. **Should a server start on a crashed log whose end is missing?** It can't tell that from a write that the crash interrupted. With the last tenth cut off, as by a bad copy, it logged that 8 bytes were removed, and served without 39 acknowledged reports and an alias, even with `DATA_THERE=1`. Data from a clean shutdown that's cut short is refused, with exit code 4.

## 2027-01-07, at 6e0cd42, a second look at the same code
**No bug found.** This review looked where the one above didn't.

### What was tried, on the built server
- **A failing disk.** Its real writes and syncs were made to fail once, often and for good, also during compactions and at a start after a crash. One sync took 15 seconds. Reports got `OK` or `RETRY`, and questions were still answered. Two starts stopped with exit code 1 and said why, one on a failed sync and one on a failed read.
- **Power failures, by imitation.** From a trace of those writes and syncs, the files were rebuilt as they could have been at about 500 moments, with some or all of what wasn't synced left out. The server started on each, with every acknowledged height and alias. No real power was cut.
- **The three timeouts, in real time.** Each closed its connection on time. A crew that was silent for 29 minutes and 40 seconds was still served, and so was one that took 160 seconds to send a line in pieces.
- **Connections that end badly.** A backlog of 100,000 reports was cut off at a random byte and resent, over 131 connections, and every height was right. Every `OK` ahead of an unknown command or a long line reached a slow reader, and no line behind it was run. A shutdown in the middle of four backlogs kept at least as many reports as it had acknowledged.
- **Memory filled in other ways,** some 60 times at 24 to 256 MB: aliases before spots, long names, and merges when nearly full. The server never ended, and restarted at the same limit after a kill and after a shutdown.
- **Text that resembles something else:** paths named `http`, `REPORT` as an HTTP method, the server's own replies, a byte order mark, UTF-16 and Unicode spaces. Also other signals, a closed or full standard error, and 1500 planners at once, behind whom a crew waited 8 seconds.

### For the owner to decide
The six questions above still stand. These three were seen too, and neither README.md nor NOTES.md warns of them in full.

7. **Should README.md say how to make a backup?** Nothing can be rebuilt without walking the paths again, and a copy that's taken while the server runs may be useless. Of 400 copies of a busy server's two files, some with a tenth of a second between the files, 28 were refused as damaged, with exit code 4. Nothing tells you so until you start a server on the copy.
8. **Should merges that are sent together hold up everyone else?** README.md gives up to 15 ms for one merge with a million aliases, but other clients wait for many merges at a time. With that many aliases, 1000 lines of `ALIAS pN mesa`, where each `pN` held a report, kept another crew's `REPORT` waiting for 5 seconds. After 600 more merges and a kill, the next start took 16 seconds. This adds to question 5.
9. **Should one `ALIAS` that doesn't fit stop all reports until a restart?** With `STET_MEMORY=48M` and 260,000 aliases for `mesa`, reports got `OK`. `ALIAS mesa LONG`, for a surveyed path with a name of 56 letters, got `RETRY`. So did every report after it, even 75 seconds later, though the alias wasn't made. The server logged why, and after a restart at the same limit it took 50,000 more reports. It takes a path with a huge number of names, and a name of 25 letters didn't cause it.
