# Crew Obstacle Reports

Planners who site point-to-point radio links need to know what stands between the towers. Field crews walk each path, and report the heights of its trees and roofs to this TCP server. Planners then ask it whether a link clears those obstacles, and how high its antennas have to be. A stored height only ever rises, and a report is on disk before it's acknowledged.

## Running it
This example needs two terminals that run bash.

### Starting the server
In the first terminal, go to the project's top, and build and start the server. A report can't be taken back, so this keeps its data in a folder that you can throw away.

    stet build
    tmp/main --listen 127.0.0.1:9000 --data tmp/trial

It prints `listening on 127.0.0.1:9000`, and keeps running.

### Reporting obstacles and checking a link
In the second terminal, connect to the server, and report two trees on a path called `ridge`. The first is 340 meters from the west end, and 18.5 meters tall. Then check a 5.8 GHz link from spot 0 to spot 1000, with both antennas at 20 meters, ask how high they have to be, and check it again at that height.

    exec 3<> /dev/tcp/127.0.0.1/9000
    ask() { echo "$1" >&3 && head -n 1 <&3; }
    ask 'REPORT ridge 340 18.5'
    ask 'REPORT ridge 700 12'
    ask 'SIGHT ridge 0 20 1000 20 5.8'
    ask 'MAST ridge 0 ? 1000 ? 5.8'
    ask 'SIGHT ridge 0 20.56 1000 20.56 5.8'

That prints these replies:

    OK
    OK
    BLOCKED 340 18.5 -0.559
    MAST 20.56
    CLEAR 340 18.5 0.001

The first tree is lower than the antennas, but it reaches 0.559 meters into the room that the beam needs. Antennas at 20.56 meters clear it by a millimeter. When you've finished, press Ctrl-C in the first terminal.

### Running it for real
- The data is kept in the folder `data`, unless `--data` names another. Read [Backups](#backups) before you copy or move it.
- There's no sign-in or encryption, and a report or an alias can't be taken back, so only let crews and planners reach the port.
- Once there's data, set `DATA_THERE=1`. Otherwise a mistyped `--data` starts an empty survey, in which `CLEARS` finds every path clear.
- If the server shares its machine, give it a memory limit, as in `STET_MEMORY=2G`.
- Stop the server with SIGTERM. After a crash, start and stop the same build once before you upgrade it.
- Data from builds without `ALIAS` still opens, but they can't open it again afterward.

## The protocol
Each request is one line, and gets one line in reply. You can send many without waiting, and they're run and answered in order. Read the replies as you go if you send more than a few thousand, or both ends can end up waiting, until the server cuts you off after a minute.

| Request | Reply |
|-|-|
| `REPORT path spot height` | `OK`, once that height or a greater one is saved for the spot |
| `ALIAS name path` | `OK`, once `name` is saved as another name for `path`, or `UNSURVEYED` if `path` holds no report |
| `TALLEST path from to` | `HEIGHT h`, the greatest height in that stretch, ends included, or `HEIGHT 0` if it has none |
| `CLEARS path height` | `YES` if the tallest on the whole path is below that height, and otherwise `NO` |
| `SIGHT path from west to east ghz` | `CLEAR spot height margin` if nothing blocks the link, and otherwise `BLOCKED spot height margin`. Both give its worst obstacle |
| `BLOCKERS path from west to east ghz` | `BLOCKERS n`, the count of reported spots that block the link, and then `spot height margin` for the worst 20 of them, worst first |
| `MAST path from west to east ghz`, with `?` for `west`, `east` or both | `MAST h`, the lowest height that makes `SIGHT` say `CLEAR` in place of each `?`, or `NONE` if even 10000 doesn't |

- A path's name is 1 to 64 ASCII letters, digits, dashes, underscores or dots. Names and commands ignore case, and a path needs no setting up. `TALLEST` and `CLEARS` take an unknown name as an empty path, so to them a misspelled name looks clear.
- Numbers are in meters. A spot is 0 to 1000000 from the west end, and a height is 0 to 10000. A frequency is in GHz, from 0.1 to 100.
- A number is ASCII digits, and may have a sign, a decimal point and an exponent of up to three digits. Its value has to be a whole number of millimeters, or of megahertz, so there can only be zeros after the third decimal place. `+5`, `.5`, `5.`, `1e2` and `1.5000000` are accepted, and `1.5001`, `1e-4`, `18,5`, `1_000` and `5m` are refused. A reply has the plain form, such as `0.5` or `100`.
- `ERR …` says what's wrong with a line, which changed nothing. After an unknown command or a line of over 1024 bytes, the server also closes the connection.
- `RETRY …` means that the server is short of room or its disk is failing. After that, or a lost connection, a report or an alias may or may not have been saved. Send it again, which is always safe.

## Checking a link
A link has one antenna at spot `from` and height `west`, and the other at a greater spot `to` and height `east`. **All heights are taken from one level, since the server knows no terrain.** That goes for antennas and obstacles alike, so a tree on a hill has to be reported with the hill's height added to its own.

This checks a 5 km link at 5.8 GHz, with antennas at 40 and 20 meters, and then finds how high the east one has to be:

| Request | Reply |
|-|-|
| `SIGHT mesa 0 40 5000 20 5.8` | `UNSURVEYED` |
| `REPORT mesa 2500 21` | `OK` |
| `SIGHT mesa 0 40 5000 20 5.8` | `CLEAR 2500 21 3.807` |
| `REPORT mesa 4000 23.5` | `OK` |
| `SIGHT mesa 0 40 5000 20 5.8` | `BLOCKED 4000 23.5 -3.596` |
| `BLOCKERS mesa 0 40 5000 20 5.8` | `BLOCKERS 1 4000 23.5 -3.596` |
| `MAST mesa 0 40 5000 ? 5.8` | `MAST 24.497` |
| `SIGHT mesa 0 40 5000 24.497 5.8` | `CLEAR 4000 23.5 0.001` |

An obstacle's margin is line − bulge − room − its height. If it's `a` meters past `from` and `b` meters short of `to`, those are, to the millimeter:
- the line between the antennas, (west × b + east × a) / (a + b), rounded down
- the earth's bulge, a × b / 17000000, rounded up
- the beam's room, which is 60% of the first Fresnel zone, 0.6 × √(0.3 × a × b / (ghz × (a + b))), rounded up.

It blocks the link if its margin is zero or less. The worst obstacle has the least margin, and a tie goes to the westmost.

The obstacles are the reported spots from `from` to `to`, ends included. Bare ground can block a long link too, so each unreported multiple of 10 meters in that stretch is an obstacle of height 0. `BLOCKERS` leaves those out, so it can say 0 for a link that's blocked.

If the stretch holds no report, all three questions get `UNSURVEYED`. A crew that found nothing can report a height of 0, which counts.

## Giving a path a second name
After `ALIAS hop-7 mesa`, every report or question that gives `hop-7` acts as if it had given `mesa`, on every connection. Both words follow the rules for a path's name. A path can have any number of names, and `path` can be any of them. The one that isn't an alias is called its first name.

The reply is the first of these that applies:
- `ERR …` for a bad name or the wrong number of words.
- `UNSURVEYED` if `path` holds no report, since it's probably misspelled. A report of height 0 counts.
- `OK` if the two already stand for the same path, so it's safe to send again.
- `ERR …` if `name` is already an alias for a different path.
- `OK`, once the alias is saved.

After `ERR …` or `UNSURVEYED`, nothing has changed and the connection stays open.

**An alias is for good, so check both names first.** If `name` already holds reports, the two paths become one. It has the reports and the names of both, and the greater height where both have a spot.

## Backups
**Only copy, move or restore the data after the server has been stopped with SIGTERM, and has exited. After a crash, start and stop it once first.** The server can't always tell when this rule is broken:
- **If you copy it while the server runs,** the copy may be damaged. Nothing says so until a server refuses it, and by then the only way to get the heights back may be to walk every path again.
- **If you copy it straight after a crash or a kill,** a copy that's cut short can still open, with no more than a warning, and lack acknowledged reports and aliases. A blocked link can then look clear.
- **If you move or replace it while the server runs,** a report or an alias can get `OK` just afterward, and be missing after the next start.

Stop the server, and run the commands below in bash, from the project's top. They take the data to be in `data`, and each set prints a last line to say that it worked. If that line is missing, it didn't. They use `start_and_stop.sh`, which starts the built server on a folder and stops it again. That's the start and stop that a crash calls for, and it fails if the folder is in use or damaged.

### Making a backup
    bash start_and_stop.sh data &&
      mkdir -m 700 backup && cp data/* backup && sync backup/* backup . &&
      diff -r data backup && echo "The backup is made."

It has every report and alias that was acknowledged before it, and you can now start the server again. Keep it on another disk. This won't write over an earlier `backup`, so move that away first.

### Checking a backup
Do this when it's made, and whenever it has been copied. It tries a spare copy, so the server can be running.

    rm -rf backup.trial && mkdir -m 700 backup.trial && cp backup/* backup.trial &&
      bash start_and_stop.sh backup.trial &&
      rm -r backup.trial && echo "The backup is good."

A backup whose reports are cut short is refused as damaged, with exit code 4.

### Restoring a backup
    { bash start_and_stop.sh data || test $? != 3; } &&
      rm -rf data.new && mkdir -m 700 data.new && cp backup/* data.new &&
      bash start_and_stop.sh data.new &&
      mkdir -p data && mv -T data "data.replaced-$(date +%s)" && mv -T data.new data &&
      sync . && echo "The backup is restored."

This replaces nothing if the server is still running, or the backup is refused. It may first complain of the old data, if that's damaged or missing. The old folder is kept as `data.replaced-…`. Reports and aliases from after the backup aren't restored, so they have to be sent again.

## What's proved
`stet prove` proves these for every input. The rules for heights, links and aliases are about the data in memory, and [What's only tested](#whats-only-tested) says where each proof stops.

**Heights:**
- A report leaves its spot with the higher of the stored and the reported height, and changes no other spot or path. So a lower or repeated report changes no height.
- No request lowers a height or forgets a report, even one of height 0. A question changes nothing.
- `TALLEST` finds the greatest stored height in its stretch, or zero if there's none.
- `CLEARS` finds a path clear exactly when its tallest is below the height that was asked about. To both questions, an unknown or misspelled name is an empty path.

**Links:**
- The line, the bulge, the room and the margin are exactly as given above.
- `SIGHT` finds the worst obstacle, with its true height and margin. So a link is never clear while a stored report blocks it, and no report raises its margin.
- `BLOCKERS` counts each reported spot that blocks the link once, and lists the worst 20 in order, or all if there are fewer.
- `SIGHT` finds a link clear at the height that `MAST` gives, and at no lower one. If `MAST` finds none, no height up to 10000 clears it.
- All three find a stretch unsurveyed exactly when it holds no report.

**Aliases:**
- A question gets the same answer by any of a path's names, and a report by any of them changes the same spot.
- A well-formed `ALIAS` is refused exactly when `path` holds no report, or `name` is already an alias for another path. It then changes nothing.
- Otherwise every name of either path stands for one path with the reports of both, and no other name or path changes.
- No alias lowers a height, hides a report or raises a link's margin, by any name. Two names that stand for one path always will.
- A path's names are kept in a tree that's never more than 32 steps from bottom to top, however many there are.
- Joining two such trees takes no memory, and a merge adds no entry to the table of names.

**Saved data,** which is a log of reports and aliases that a snapshot replaces from time to time:
- A snapshot has every reported spot with its stored height, even if that's 0, and every alias. Loading it gives back exactly the same spots, heights and names.
- A report or an alias that this build saved is read from its bytes as it was written.

**Lines and replies:**
- A line is only read as a request if it has that command, and those names and numbers. A line that spells a valid request is always read as one.
- The reply is `OK` exactly when Stet's `state_machine`, which keeps the log, says that a report or an alias was accepted and saved. If it says that a request failed, the reply is `RETRY`.
- The reply is `YES`, `NO`, `NONE` or `UNSURVEYED` exactly when that's the answer that was found. A well-formed request only gets `ERR` for a name that's already an alias for another path.
- `SIGHT` says `CLEAR` exactly when the worst obstacle's margin is above zero, and `BLOCKED` when it isn't.

**Panics:**
- Parsing a line, applying a report or an alias and finding an answer can't panic, as long as memory and the stack don't run out.

## What's only tested
`stet test --scripts` runs all the tests. Nothing in this section is proved.

**Where the proofs stop:**
- It's only tested that each request reaches the proved code. That includes splitting the input into lines, and giving each line its own reply, in order.
- It's only tested that changes reach the disk. Writing the files, reading them at a start and replacing the old log are the work of `state_machine`. Reading what builds without `ALIAS` saved is only tested too.
- The limits on names and numbers are only tested, and what a number's spelling means is left to Stet's `Decimal.read`.
- It's only tested that a reply shows the numbers that were found.
- How long a merge or a lookup takes, and the memory for merging the heights, are only tested.
- The rest of the program, such as writing a reply or saving a snapshot, isn't proved never to panic.

**Tests on a simulated network, disk and clock show that:**
- Answers to crews and planners who act at once fit some sequential order, so each reflects the reports and aliases acknowledged before it.
- Acknowledged reports outlast restarts, crashes, power failures and bad disks, even in the middle of a backlog or of compacting the log.
- An acknowledged alias outlasts a restart, a crash, a power failure, a bad disk or a compaction, and one that can't be saved gets `RETRY`.
- Snapshots from earlier builds still open, with or without aliases.
- A question about a link writes nothing, and doesn't wait for the lines behind it.
- Each line of a batch gets its own reply, even if only some of them fail.
- A client is cut off if it's silent for too long, stalls in a line, reads no replies, sends too long a line, or speaks HTTP or TLS.

**Plain tests show that:**
- Numbers are accepted in the spellings given above, and are written plainly in each reply. A bad line gets the `ERR` that says what's wrong with it.
- The tree of a path's heights stays shallow, so that the stack doesn't run out.
- A whole merge takes no more memory and little more work because its paths or others have many names. A name that came by merges is about as fast to use as a plain alias.

**Scripts that run the built server show that:**
- 200 crews can report at once, and their heights outlast a kill and a shutdown.
- With 100,000 reported spots in its stretch, each question about a link is answered within a quarter of a second.
- With its memory full, the server says `RETRY` to reports, still answers questions, and restarts with every acknowledged height.
- Two large paths are merged with no memory for a second copy. Aliases then fill the memory and get `RETRY`, and those that got `OK` outlast a kill and a shutdown.
- At a limit of 48 MB, a path with 260,000 aliases is merged into one with a long name, and reports still get `OK`, also after a kill and a shutdown.
- 100,000 merges of small paths take under 3 seconds. With a million aliases, 1000 merges take under 2, and a start after a kill under 3.
- With no room for another connection, the server tells a new client to retry and keeps serving the others.
- The first example above gets the replies that it shows.
- The commands for backups run as shown. After a shutdown or a kill, a backup restores every acknowledged report and alias, and it's refused wherever the file with its reports is cut. A running server's folder is neither copied nor replaced.

## Speed and memory
All heights are held in memory, and other clients wait while the server answers a question, merges two paths or compacts its log. These figures come from trials by hand.

| Job | Size | Cost |
|-|-|-|
| Reporting | 5 million spots | 22 seconds, and 300 MB |
| Compacting the log | 5 million spots | about a second |
| A question about a link | 100,000 spots in its stretch | about 20 ms |
| A question about a link | 3 million spots in its stretch | up to a second |
| Merging two paths | 2 million spots in each | 0.3 seconds |
| Merging small paths | 100,000 merges | half a second, as for plain aliases |

How many names the paths have adds nothing to the time for a merge.

## The code
These files in src/ are listed from the outside in, so each mostly calls those below it.

| File | What it does |
|-|-|
| main.stet | It reads the options and starts the server. It also lists the exit codes. |
| talk.stet | It handles one connection, and gathers its lines into batches. |
| protocol.stet | It reads a line as a request, and writes the reply. |
| state.stet | It runs each request on the survey, and keeps the log. |
| survey.stet | It defines the survey, which is all that has been reported, and finds a path by any of its names. |
| survey/ | It has the survey's jobs, in reports.stet, aliases.stet, questions.stet and snapshot.stet. |
| name_groups.stet | It says which names stand for one path. |
| sight.stet | It finds what stands in a link's way. |
| link.stet | It has a link's geometry. |
| profile.stet | It keeps one path's heights in a tree. |

Those files share changes.stet, which has the types that are saved, and units.stet, which has the names and measures.

Most claims stand at the top of the function that they're about. src/survey/proofs/ has the theorems for planners, and the proofs for merges and snapshots. The server runs none of that folder.

The tests are in three places:
- A module's own tests are beside it, in a .tests file of the same name.
- src/scenes/ runs the whole server in simulation, with a file for each subject. Its tests share helpers.tests, the slow model in model.tests, the check for races in histories.tests and the old data in snapshots.tests. They start the server with `with_server`, from src/main.tests.
- test/ has the scripts that run the built server. They share built_server.stet and readme.stet.

Stet writes saved/, which records the saved types, and proofs/found/, which keeps the proofs that took a long search. Commit both, and don't edit them.
