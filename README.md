# Detachable gondola lift

This is a simulated ski lift that resort software commands over TCP, so that the software can be tried without a real one. Ask it for a carrying capacity, and it feeds cabins from its garages or puts them away, and varies their travel through the stations to even out the gaps, all while the rope keeps moving. Mechanics can watch each grip wear, and withdraw a cabin without a stop. Tests supply the wind, the riders and the weak grips.

## An ordinary day
Build the lift and start it. It prints `listening on 127.0.0.1:9000` when it's ready, and runs until you press Ctrl-C.

    stet build
    tmp/main --listen 127.0.0.1:9000 --manual-clock

Any program that sends lines over TCP can be a client. In a second terminal, running bash, these two lines connect, and define a command `lift` that sends one line and prints one line of reply:

    exec 3<>/dev/tcp/127.0.0.1/9000
    lift() { echo "$*" >&3; read -r reply <&3; echo "$reply"; }

Open the lift for 1,200 riders an hour, bring 20 riders to the valley station, and let two minutes pass. What you type is marked `$`.

    $ lift capacity 1200
    ok
    $ lift riders valley 20
    ok
    $ lift advance 120
    ok
    $ lift status
    lift time=120 state=running speed=5 wind=0 requested=1200 capacity=288 cabins=6 wanted=25 boarding=yes valley_queue=0 mountain_queue=0 boarded=20 alighted=0 aboard=20 empty=no clear_in=219 wear_limit=80 withdrawn=0

All 20 are aboard, and `clear_in` says that the last of them will be off in 219 seconds. Close the lift, and let that time pass:

    $ lift capacity 0
    ok
    $ lift advance 219
    ok
    $ lift status
    lift time=339 state=running speed=5 wind=0 requested=0 capacity=144 cabins=3 wanted=0 boarding=no valley_queue=0 mountain_queue=0 boarded=20 alighted=20 aboard=0 empty=yes clear_in=0 wear_limit=80 withdrawn=0

It now says `empty=yes`, and the last three cabins are on their way to the garages.

With `--manual-clock`, time passes only by `advance`, so a run repeats exactly. Without it, the lift also runs in real time, a second at a step. The program exits with 2 if an option is wrong or missing, and with 1 if it can't listen.

Nothing is saved, so each run begins a new lift, which is running but closed, with every cabin in the valley garage. Nobody signs in, and anyone who can reach the port may send any command or take every connection. So listen only where every caller is trusted.

## The lift
It has 64 cabins, each 2 m long with 8 seats, and a `valley` and a `mountain` station 1,200 m apart. The minimum spacing on the rope is 40 m. In each station a cabin:

1. unclamps, and creeps along the 10 m arrival platform, at whose end its riders step off;
2. passes the switch to that station's garage;
3. creeps along the 25 m departure platform, where riders board. At full speed that takes 30 to 50 s, whichever leaves the most even gap;
4. has its grip tested, and is launched if that has at least 80% of its force.

The wind sets the rope's speed, and whether riders may board:

| Wind, km/h | Rope, m/s | Boarding |
|-|-|-|
| 0 to 49 | 5 | open |
| 50 to 69 | 3 | open |
| 70 to 89 | 2 | closed: riders are brought off, and cabins garaged |
| 90 and up | 0 | closed |

Whenever the lift is open and its rope is moving with no cabin out, it feeds one in at once, from the valley if that garage has a spare. At full speed, that cabin boards in its 16th second and is launched in its 31st. While any cabin is out, spares wait for an even gap.

## The protocol
Each command is one line of at most 256 bytes, and isn't run until its newline arrives. Apart from `status` and `poll`, the reply is `ok` or `error CODE`. A line that's empty, or has only spaces and tabs, is ignored and gets no reply.

| Command | Does |
|-|-|
| `capacity N` | Asks for 0 to 2880 riders an hour each way. Each cabin counts for 48. 0 closes the lift |
| `stop`, `start` | Stops the lift, or lets it run again after a stop or a failed grip |
| `repair ID` | Gives a garaged cabin (1 to 64) a new grip, and clears its faulty mark and its reading. Unless it's withdrawn, it may be fed in at once |
| `withdraw ID` | Takes a cabin out of service without stopping the lift, wherever it is |
| `pull ID` | Moves an empty cabin from a departure platform to that station's garage at once, and withdraws it |
| `restore ID` | Ends a cabin's withdrawal. Nothing else does, not even `repair` |
| `wear_limit PERCENT` | Sets the reading under which a cabin is worn, 80 to 100. It begins at 80 |
| `status` | Replies with the `lift` line |
| `poll` | Replies with the `lift` line, a `cabin` line for each cabin, and `end` |
| `wind KMH` | Sets the wind, 0 to 300 |
| `riders STATION N` | Adds riders to a station's queue, up to 1,000,000 waiting |
| `grip ID PERCENT` | Sets a grip's force, 0 to 100. The lift finds out at its next test |
| `advance SECONDS` | Runs 0 to 3600 seconds at once |

### Errors
The first six change nothing, and leave the connection open. The last three close it.

| Code | Means |
|-|-|
| `out_of_range` | A number is outside its range in the table above |
| `queue_full` | `riders` would leave more than 1,000,000 waiting |
| `not_in_garage` | `repair` named a cabin that isn't garaged |
| `needs_repair` | `restore` named a faulty or worn cabin |
| `not_departing` | `pull` named a cabin that isn't on a departure platform |
| `occupied` | `pull` named a cabin that's on a departure platform, but has riders |
| `bad_command` | The line isn't a command. Nothing behind it is run |
| `line_too_long` | The line has more than 256 bytes. Nothing behind it is run |
| `server_full` | The server has no room for this connection |

### Status and polls
The day above shows two `lift` lines. A poll also has 64 `cabin` lines, and at second 120 of that day, this is the first:

    cabin id=1 place=uphill at=449.00 riders=8 faulty=no tested=100 withdrawn=no garage_in=none

| Field | Means |
|-|-|
| `time` | Simulated seconds since the start |
| `state` | `running`, `stopped`, `grip_fault` (waiting for `start`), `recovering` or `wind_hold` |
| `speed`, `wind` | The rope's speed in m/s, and the wind in km/h |
| `requested`, `capacity` | Riders an hour: asked for, and what the cabins that are out and not withdrawn count for at the present `speed`. Evenly spaced, they may carry up to 3% more in the long run, since `capacity` is rounded down to whole riders, and gaps to whole meters |
| `cabins`, `wanted` | How many are out of the garages, and how many should be, which is no more than are neither faulty nor withdrawn |
| `boarding` | Whether the lift is open. It stays `yes` during a stop, though nobody boards until the rope moves |
| `valley_queue`, `mountain_queue` | Riders waiting at each station |
| `boarded`, `alighted`, `aboard` | Riders who have got on, have got off, and are still on |
| `empty` | Whether everyone who boarded has left. Riders who are only queueing don't count |
| `clear_in` | Seconds until everyone now on board is off, if the wind holds and no other grip fails. It supposes that a stopped lift is started now, and that a wind of 90 or more drops just below that now |
| `wear_limit` | As it was last set |
| `withdrawn` | In the `lift` line, how many cabins are withdrawn, garaged ones too. In a `cabin` line, whether this one is |
| `place` | `uphill`, `downhill`, or a station's name with `_arrival`, `_garage`, `_departure` or `_grip_test` |
| `at` | Meters from the start of that place |
| `riders`, `faulty` | How many are in the cabin, and whether it has failed a test and not been repaired |
| `tested` | The cabin's reading: the force that its latest test found, or `none` if it's new or repaired |
| `garage_in` | Seconds until a withdrawn cabin is in a garage, supposing what `clear_in` does. It's 0 once it's there, and `none` if the cabin isn't withdrawn |

### Connections
**Only `ok` confirms a command.** A client that gets no reply can't tell whether its command was run.

**A control desk should connect early, send a command such as `status`, and stay connected.** Silence between lines never closes a connection, though a line that's left unfinished for a minute does. A connection that has sent a command keeps its place even when the server is full. Newcomers then get `server_full`, unless they can take the place of one that has never sent anything.

Whole lines that have reached the lift are run, once each and in order, even if their replies can't be delivered. A last line with no newline isn't run.
- A client that's read its earlier replies can send 1,000 bytes in one write and hang up. The lift sets no limit beyond that, and runs all that its system still holds for it. Linux keeps whatever it had received, but other systems may not, and a hang-up discards whatever the client's system hadn't sent yet.
- If a client stays connected and lets replies pile up unread, its later lines wait. After a minute of that, they're run without replies, and the connection is closed.

## Taking a cabin off the line
**A cabin that fails its grip test** is marked faulty and held, and the lift stops. After `start`, its riders step off, one a second, and queue again. Then it goes to the garage, the rope moves, and a spare is fed in.

**A withdrawn cabin** is out of service, and nobody boards it. It carries on to the next switch, where its riders step off as usual, and stays in that garage until it's restored. If it's already on a departure platform and isn't pulled, it keeps its launch, takes its test and is garaged at the far station. Once it's garaged, a spare is fed into the first gap that has room.

**An empty cabin on a departure platform** can instead be pulled back into that station's garage, at once and in any state or wind. That withdraws it. It takes no grip test, and its launch goes unused. Once riders have boarded it, `pull` is refused, since nobody may be garaged or put off early.

**A worn cabin** is withdrawn by the lift itself. Each test, passed or failed, records the force that it found as the cabin's reading, and the cabin is worn while that's at least 80 and under the wear limit. It's withdrawn as soon as a test or a raised limit makes it worn, even in a garage, but its grip still passes.

## How long gaps take to even out
A gap runs from one launch to the next. These are the limits, in a calm with no stops, for the lift to have the cabins it wants and launch them evenly. A slower rope takes longer in proportion.

| After | Within |
|-|-|
| A new lift is asked for a capacity | 10 minutes, which is one lap |
| The next change of capacity, once that lap is done | An hour, or 75 minutes if it's to two cabins |
| Any other run of changes, faults, withdrawals, pulls and wind | Two hours, from when the last withdrawn cabin is garaged |

Stations can only close a hole by 100 m in each half lap. The slowest case that a search found takes 117 minutes: pulls leave only one bunch of nine cabins, 50 m apart. Failed grips or a cut in capacity can be nearly as slow.

## What's proved, and what's tested
`stet prove` checks the proofs, and `stet test --scripts` runs the tests.

### Proved
These rules are proved of the simulated lift, for any sequence of commands. Their claims are in src/lift.stet, with terms from src/ride.stet, src/traffic.stet and src/upkeep.stet.

- **Grips.** A cabin whose grip is under 80% is never launched. At its test, it's held and marked faulty, and the lift stops. Any other cabin that comes to its test is launched. The rope doesn't move while a cabin is held.
- **Faulty marks.** Only `repair` clears a faulty mark, and only on the garaged cabin that it names. Until then, the cabin is held or garaged in the station where it failed.
- **Stops.** After `stop` or a failed grip, the lift stands still until `start`. Nothing else makes it wait for `start`. Unless it's waiting or a cabin is held, the rope has the speed in the table of winds, which is 0 in a storm. The capacity and withdrawals make no difference to that.
- **Spacing.** Two cabins on the same line are never closer than 50 m, which is a full line's gap and 10 m over the minimum spacing. Cabins on the platforms never touch.
- **Garages.** A cabin in a garage never has a rider.
- **Leaving a cabin.** Riders stay in their cabin until the end of the far station's arrival platform. The only other way off is from a cabin that's held at the grip test where they boarded, one a second at most.
- **Empty.** The riders in the cabins number those who boarded less those who alighted, and the lift counts as empty exactly when that's none. Nobody boards in a wind of 70 or more, or while the capacity asked for is 0.
- **`clear_in`.** Everyone on board is off in that time, and the last of them at that very second, while others go on boarding. That holds if no stop or failed grip follows, and the wind stays in its row of the table. A stopped lift has to be started at once, and a wind of 90 or more has to drop at once to the row of 70 to 89. Other commands may come meanwhile, including those that withdraw or pull cabins.
- **A cabin out.** At the end of each second for which the rope has run, an open lift has a cabin out of the garages. It's open if it's been asked for a capacity, the wind is under 70, and some cabin is neither faulty nor withdrawn.
- **Withdrawals.** `withdraw` withdraws the cabin that it names, and changes nothing else. Until that cabin is restored, nobody boards it and it never leaves a garage. Only `restore` ends a withdrawal, and it refuses every faulty or worn cabin, and no other.
- **Pulls.** `pull` works on any empty cabin on a departure platform, and on no other. The cabin goes into that station's garage and is withdrawn, so it isn't launched until it's restored. It keeps its reading, and isn't marked faulty. The rope keeps its speed, and the other cabins on the departure platforms keep their launches. Later launches may shift as the gaps even out. A refused `pull` changes nothing.
- **Wear.** Each test records the grip's force as the cabin's reading, and `repair` clears it. Every worn cabin is withdrawn. The lift withdraws no other by itself.
- **`garage_in`.** A withdrawn cabin enters a garage, empty, at that very second, on the same terms as `clear_in` and as long as it isn't restored or pulled. Its own grip failing counts as a failed grip.

The proofs are about what the lift does, and not about what a client is told. They take most of its dimensions from the code's constants. Of the protocol, they only show that each command, once it's been read, reaches the lift with its own numbers, and that only commands and the clock act on the lift (src/talk.stet and src/main.stet). Overflow in the odometer and the counters isn't ruled out by a proof, but is checked at run time.

### Only tested
- Reading commands and writing replies are only tested. That includes every field of a poll, and that a refused command, such as a `pull`, gets its error and not `ok`. Random days check the rules on grips, spacing, garages, riders, withdrawals, pulls, wear and both forecasts again from the replies alone, with the numbers on this page.
- Tests check that the lift carries the capacity asked for. They try the 3% for every fleet, at both speeds at which riders board.
- Tests check the limits on evening out. They try all 3,721 changes from one fleet to another at the end of the first lap, and a sample at other moments. They try the two hours on bunches, after runs of failed grips, withdrawals or pulls, and after random days.
- Tests check that waiting riders do board, and that the queues account for them.
- Tests check which cabins are fed in or put away, and when a spare replaces a withdrawn one. For a lift with no cabin out, they also check which garage feeds it, and how promptly that cabin boards and is launched.
- Tests check the counts in `wanted`, `cabins`, `capacity` and `withdrawn`.
- Tests check that no cabin touches one that's held at the grip test, and that a held cabin is emptied in a storm.
- Tests check that no command is lost to silence, blank lines, a hang-up or unread replies, and that none is run behind a bad line. Hang-ups after more than 1,000 bytes are only tried on the built server, on Linux.
- Tests cover the real-time clock, clients that act at once, and the limits on a line. On the built server, they also cover the longest queues, a whole fleet wearing out or being pulled, `server_full` and the exit codes.
