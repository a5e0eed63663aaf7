# Notes

## Open questions
- **Does a path clear a height that an obstacle exactly reaches?** We say no, which is the safer answer. So no path clears a height of 0.
- **Should a question about a path that nobody has reported on be refused?** The spec gives zero for a stretch with no obstacle, so we answer it. But then a misspelled name looks like a clear path. To make that rarer, names ignore case.
- **Who may report?** The spec has no sign-in, so anyone who can reach the port may. Since heights never fall, a mistaken report, such as 185 for 18.5, can't be taken back.
- **Should a number such as `1e2` or `.5` be refused?** We accept any spelling that README.md gives, since a laptop's software may print numbers that way, and its value is never in doubt. But a crew that types `1e2` for 12 then reports 100 meters, for good.
- **Should questions be answered after a crash, while the disk is too full to save the log again?** We answer them. But if the disk had also failed a sync, a planner can see a height that was never acknowledged, and that a power failure then takes away. The alternative is `RETRY` for everyone until there's room.
- **Does anyone send a huge batch before reading any reply?** We assume not, and cut such a client off after a minute, each time it tries. With 64 KB socket buffers, 100,000 reports or 20,000 questions got through, and 200,000 reports or 50,000 questions didn't. Reading ahead would raise that, at some megabytes for each connection.
- **Should one client be able to fill the server?** It can, since there's no quota. It can hold every connection, or report until memory is full. Nothing is ever deleted, so all reports then get `RETRY` until the server has more memory.
- **Should new clients wait while the server is flat out?** They do, as the listener has it by default. Beside 200 crews with 20,000 reports each, that was under half a second, but beside 200 clients that never stopped sending, it was over 29 seconds. With `queues_new_callers: false` it was 10 ms, and no newcomer would be held back to let others finish.

## Rules that must always hold
1. A stored height only ever rises. A lower or repeated report leaves it as it was, and no report touches another spot or another path.
2. The tallest obstacle over a stretch is the greatest stored height at any spot inside it, or zero if it has none.
3. A path is never called clear of a height that one of its obstacles reaches.
4. Every answer reflects each report that was acknowledged before the question arrived, however many crews report at once.
5. An acknowledged report is never lost, even in a crash or a power failure. So every report is logged before its `OK`, even one that raises nothing.
6. Resending an acknowledged report changes no height.

## Other rules that a user would notice
- Reports are about the same spot only if their distances are equal to the millimeter. A finer number is refused, and never rounded.
- A stretch whose ends are the wrong way round is refused.
- A line ends with LF or CR LF. A blank one gets no reply, and one that's unfinished when the connection closes is dropped.
- A connection is closed after 30 minutes of silence, or one minute in the middle of a line. It's also closed if it leaves the server waiting a minute to send.
- When there's no room for a new client, one that has sent nothing in the 5 seconds since it connected gets `RETRY too many connections`, and loses its place to the newcomer.
- A connection that begins as HTTP or TLS is closed with no reply, so that a web page can't send reports. If its first line passes 1024 bytes before that can be told, it's closed with `ERR line too long`, like any other.
- When the disk or memory is nearly full, every report gets `RETRY`, even a resend, and questions are still answered. With as little as 16 MB, a connection can also be dropped just as memory fills.
