# Notes

## Rules that must always hold
1. A stored height only ever rises. A lower or resent report leaves it as it was, and no report touches another spot or another path.
2. The tallest obstacle over a stretch is the greatest stored height at any spot inside it, or zero if it has none. A path is never called clear of a height that one of its obstacles reaches.
3. Every answer reflects each report that was acknowledged before the question arrived, however many crews report at once.
4. An acknowledged report or alias is never lost, even in a restart, a crash or a power failure. So each is logged before its `OK`, even one that changes nothing. A report of height 0 is a report like any other.
5. No question changes what's stored, and nor does an `ALIAS` that gets `ERR` or `UNSURVEYED`.
6. A link is never called `CLEAR` while an acknowledged report blocks it, and no report ever raises the margin that `SIGHT` gives.
7. `SIGHT` says `CLEAR` at the height that `MAST` gives, and at no lower one.
8. `SIGHT`, `BLOCKERS` and `MAST` say `UNSURVEYED` exactly when their stretch holds no report, so a misspelled path never looks clear to them.
9. A question gets the same answer by any of a path's names, and a report by any of them is a report on that path.
10. An alias is for good. None lowers a height, hides a report or loses a name, even one that merges two paths, by whichever name it was made or is asked about.
11. How many names a path has never makes a merge hold up or shut out the crews. A merge needs no more memory for them, and one of small paths costs about what a plain alias does, whichever way round it's given.
12. A backup made as README.md says has every report and alias acknowledged before it, and is refused if its reports are cut short. That rests on README.md's rule for when the data may be copied, moved or restored.

## Other rules that a user would notice
- An alias can't be given to another path, but a path's first name can. So after `ALIAS hop-7 mesa`, `ALIAS hop-7 lake` is refused, but `ALIAS mesa lake` makes all three one path.
- Planners who ask at once take turns, so README.md's quarter of a second for a question about a link doesn't count the wait for the others.
- A stretch whose ends are the wrong way round is refused.
- A line ends with LF or CR LF. A blank one gets no reply, and one that's unfinished when the connection closes is dropped.
- A connection is closed after 30 minutes of silence, or one minute in the middle of a line.
- When there's no room for a new client, one that has sent nothing in the 5 seconds since it connected gets `RETRY too many connections`, and loses its place to the newcomer.
- New clients wait while the server is flat out, for as long as that lasts.
- There's no quota, so one client can hold every connection, or report until memory is full. Nothing is ever deleted.
- A connection that begins as HTTP or TLS is closed with no reply, so that a web page can't send reports. If its first line passes 1024 bytes before that can be told, it's closed with `ERR line too long`, like any other.
- When the disk or memory is nearly full, every report and every well-formed `ALIAS` gets `RETRY`, even a resend or one that would be refused, and questions are still answered. With as little as 16 MB, a connection can also be dropped just as memory fills.
- Questions are answered after a crash, even while the disk is too full to save the log again. If the disk had also failed a sync, a planner can then see a height or an alias that was never acknowledged, and that a power failure takes away.
