# Detachable gondola lift

A simulated ski lift that resort software commands over TCP. Ask it for a carrying capacity, and it feeds cabins from its garages or puts them away, and varies their travel through the stations to even out the gaps, all while the rope keeps moving. Mechanics can watch each grip wear, and withdraw a cabin without a stop. Tests supply the wind, the riders and the weak grips.

    stet build
    tmp/main --listen 127.0.0.1:9000 --manual-clock

With `--manual-clock`, time passes only by `advance`, so a run repeats exactly. Without it, the lift also runs in real time, a second at a step. Nothing is saved, and nobody signs in, so listen only where every caller is trusted.

Here a client's lines are marked `>`, and 60 garaged cabins are left out:

    > capacity 1200
    ok
    > riders valley 20
    ok
    > grip 2 60
    ok
    > advance 60
    ok
    > withdraw 1
    ok
    > poll
    lift time=60 state=grip_fault speed=0 wind=0 requested=1200 capacity=0 cabins=4 wanted=25 boarding=yes valley_queue=4 mountain_queue=0 boarded=16 alighted=0 aboard=16 empty=no clear_in=245 wear_limit=80 withdrawn=1
    cabin id=1 place=uphill at=120.00 riders=8 faulty=no tested=100 withdrawn=yes garage_in=245
    cabin id=2 place=valley_grip_test at=0.00 riders=8 faulty=yes tested=60 withdrawn=no garage_in=none
    cabin id=3 place=valley_departure at=13.00 riders=0 faulty=no tested=none withdrawn=no garage_in=none
    cabin id=4 place=valley_departure at=1.00 riders=0 faulty=no tested=none withdrawn=no garage_in=none
    end
    > start
    ok

## The lift
It has 64 cabins, each 2 m long with 8 seats, and a `valley` and a `mountain` station 1,200 m apart. The minimum spacing on the rope is 40 m. In each station a cabin:

1. unclamps, and creeps along the 10 m arrival platform, at whose end its riders step off;
2. passes the switch to that station's garage;
3. creeps along the 25 m departure platform, where riders board. At full speed that takes 30 to 50 s, whichever leaves the most even gap;
4. has its grip tested, and is launched if that has at least 80% of its force.

A cabin that fails is marked faulty and held, and the lift stops. After `start`, its riders step off, one a second, and queue again. Then it goes to the garage, the rope moves, and a spare is fed in.

Nobody boards a cabin that's been withdrawn. It carries on to the next switch, where its riders step off as usual, and stays in that garage until it's restored. If it's already on a departure platform and isn't pulled, it takes its test and is garaged at the far station. Once it's garaged, a spare is fed into the first gap that has room.

An empty cabin on a departure platform can instead be pulled back into that station's garage, at once and in any state or wind. That withdraws it. It takes no grip test, and its launch goes unused. Once riders have boarded it, `pull` is refused, since nobody may be garaged or put off early.

Whenever the lift is open and its rope is moving with no cabin out, it feeds one in at once, from the valley if that garage has a spare. That cabin boards and is launched as promptly as a new lift's first: in its 16th and 31st seconds, at full speed. While any cabin is out, spares wait for an even gap.

Each test records the force that it found as the cabin's reading. A cabin is worn while that's at least 80 and under the wear limit. It's withdrawn as soon as a test or a raised limit makes it worn, but its grip still passes.

| Wind, km/h | Rope, m/s | Boarding |
|-|-|-|
| 0 to 49 | 5 | open |
| 50 to 69 | 3 | open |
| 70 to 89 | 2 | closed: riders are brought off, and cabins garaged |
| 90 and up | 0 | closed |

## The protocol
Each command is one line of at most 256 bytes, and isn't run until its newline arrives. Apart from `status` and `poll`, the reply is `ok` or `error CODE`. A line that's empty, or has only spaces and tabs, is ignored and gets no reply.

| Command | Does |
|-|-|
| `capacity N` | Asks for 0 to 2880 riders an hour each way. Each cabin counts for 48. 0 closes the lift |
| `stop`, `start` | Stops the lift, or lets it run again after a stop or a failed grip |
| `repair ID` | Gives a garaged cabin (1 to 64) a new grip, and clears its faulty mark and its reading |
| `withdraw ID` | Takes a cabin out of service without stopping the lift, wherever it is |
| `pull ID` | Moves an empty cabin from a departure platform to that station's garage at once, and withdraws it |
| `restore ID` | Ends a cabin's withdrawal. Nothing else does, not even `repair` |
| `wear_limit PERCENT` | Sets the reading under which a cabin is worn, 80 to 100. It begins at 80 |
| `status` | Replies with the `lift` line |
| `poll` | Replies with the `lift` line, a `cabin` line for each cabin, and `end` |
| `wind KMH` | Sets the wind, 0 to 300 |
| `riders STATION N` | Adds riders to a station's queue, up to 1,000,000 waiting |
| `grip ID PERCENT` | Sets a grip's force, 0 to 100. The lift finds out at its next test |
| `advance SECONDS` | Runs 0 to 3600 seconds at once |

The errors `out_of_range`, `queue_full`, `not_in_garage`, `needs_repair` (for restoring a faulty or worn cabin), `not_departing` (for pulling a cabin that isn't on a departure platform) and `occupied` (for pulling one that is, but has riders) change nothing. `bad_command`, `line_too_long` and `server_full` close the connection, as does a line that's left unfinished for a minute. Nothing behind a bad or overlong line is run.

Silence between lines never closes a connection, and one that has sent a command keeps its place even when the server is full. Newcomers then get `server_full`, unless they can take the place of a connection that has never sent anything. So **a control desk should connect early, send a command such as `status`, and stay connected.**

Whole lines that have reached the lift are run, once each and in order, even if their replies can't be delivered. A last line with no newline isn't run.
- A client that's read its earlier replies can send 1,000 bytes in one write and hang up. The lift sets no limit beyond that, and runs all that its system still holds for it. Linux keeps whatever it had received, but other systems may not, and a hang-up discards whatever the client's system hadn't sent yet.
- If a client stays connected and lets replies pile up unread, its later lines wait. After a minute of that, they're run without replies, and the connection is closed.

**Only `ok` confirms a command.** A client that gets no reply can't tell whether its command was run.

| Field | Means |
|-|-|
| `time` | Simulated seconds since the start |
| `state` | `running`, `stopped`, `grip_fault` (waiting for `start`), `recovering` or `wind_hold` |
| `requested`, `capacity` | Riders an hour: asked for, and what the cabins that are out and not withdrawn count for at the present `speed`. Evenly spaced, they may carry up to 3% more in the long run, since `capacity` is rounded down to whole riders, and gaps to whole meters |
| `cabins`, `wanted` | How many are out of the garages, and how many should be, which is no more than are neither faulty nor withdrawn |
| `boarding` | Whether the lift is open. It stays `yes` during a stop, though nobody boards until the rope moves |
| `boarded`, `alighted`, `aboard` | Riders who have got on, have got off, and are still on |
| `empty` | Whether everyone who boarded has left |
| `clear_in` | Seconds until everyone now on board is off, if the wind holds and no other grip fails. It supposes that a stopped lift is started now, and that a wind of 90 or more drops just below that now |
| `wear_limit` | As it was last set |
| `withdrawn` | In the `lift` line, how many cabins are withdrawn, garaged ones too. In a `cabin` line, whether this one is |
| `place` | `uphill`, `downhill`, or a station's name with `_arrival`, `_garage`, `_departure` or `_grip_test` |
| `at` | Meters from the start of that place |
| `tested` | The cabin's reading: the force that its latest test found, or `none` if it's new or repaired |
| `garage_in` | Seconds until a withdrawn cabin is in a garage, supposing what `clear_in` does. It's 0 once it's there, and `none` if the cabin isn't withdrawn |

## How long gaps take to even out
A gap runs from one launch to the next. These are the limits, in a calm with no stops, for the lift to have the cabins it wants and launch them evenly. A slower rope takes longer in proportion.

| After | Within |
|-|-|
| A new lift is asked for a capacity | 10 minutes, which is one lap |
| The next change of capacity, once that lap is done | An hour, or 75 minutes if it's to two cabins |
| Any other run of changes, faults, withdrawals, pulls and wind | Two hours, from when the last withdrawn cabin is garaged |

Stations can only close a hole by 100 m in each half lap. The slowest case that a search found takes 117 minutes: pulls leave only one bunch of nine cabins, 50 m apart. Failed grips or a cut in capacity can be nearly as slow.

## What's proved, and what's tested
Proved of the simulated lift, for any sequence of commands (src/lift.stet, with terms from src/ride.stet, src/traffic.stet and src/upkeep.stet):
- **Grips.** A cabin whose grip is under 80% is never launched. At its test, it's held and marked faulty, and the lift stops. Any other cabin that comes to its test is launched. The rope doesn't move while a cabin is held.
- **Faulty marks.** Only `repair` clears a faulty mark, and only on the garaged cabin that it names. Until then, the cabin is held or garaged in the station where it failed.
- **Stops.** After `stop` or a failed grip, the lift stands still until `start`. Nothing else makes it wait for `start`. Unless it's waiting or a cabin is held, the rope has the speed in the table of winds, which is 0 in a storm. The capacity and withdrawals make no difference to that.
- **Spacing.** Two cabins on the same line are never closer than 50 m, which is a full line's gap and 10 m over the minimum spacing. Cabins on the platforms never touch.
- **Garages.** A cabin in a garage never has a rider.
- **Leaving a cabin.** Riders stay in their cabin until the end of the far station's arrival platform. The only other way off is from a cabin that's held at the grip test where they boarded, one a second at most.
- **Empty.** The riders in the cabins number those who boarded less those who alighted, and the lift counts as empty exactly when that's none. Nobody boards in a wind of 70 or more, or while the capacity asked for is 0.
- **`clear_in`.** Everyone on board is off in that time, and the last of them at that very second, while others go on boarding. That holds if no stop or failed grip follows, and the wind stays in its row of the table. A stopped lift has to be started at once, and a wind of 90 or more has to drop at once to the row of 70 to 89. Other commands may come meanwhile, including those that withdraw or pull cabins.
- **A cabin out.** At the end of each second for which the rope has run, an open lift has a cabin out of the garages. It's open if it's been asked for a capacity, the wind is under 70, and some cabin is neither faulty nor withdrawn.
- **Withdrawals.** `withdraw` withdraws the cabin that it names, and changes nothing else. Until that cabin is restored, nobody boards it and it never leaves a garage. Only `restore` ends a withdrawal, and it refuses every faulty or worn cabin, and no other.
- **Pulls.** `pull` works on any empty cabin on a departure platform, and on no other. The cabin goes into that station's garage and is withdrawn, so it isn't launched until it's restored. It keeps its reading, and isn't marked faulty. The rope keeps its speed, and the other cabins on the departure platforms keep their launches. Later launches may shift as the gaps even out. A refused `pull` changes nothing.
- **Wear.** Each test records the grip's force as the cabin's reading, and `repair` clears it. Every worn cabin is withdrawn. The lift withdraws no other by itself.
- **`garage_in`.** A withdrawn cabin enters a garage, empty, at that very second, on the same terms as `clear_in` and as long as it isn't restored or pulled. Its own grip failing counts as a failed grip.

The proofs are about what the lift does, and not about what a client is told. They take most of its dimensions from the code's constants. Of the protocol, they only show that each command, once it's been read, reaches the lift with its own numbers, and that only commands and the clock act on the lift (src/talk.stet and src/main.stet).

Only tested:
- Reading commands and writing replies. That includes every field of a poll, and that a refused command, such as a `pull`, gets its error and not `ok`. Random days check the rules on grips, spacing, garages, riders, withdrawals, pulls, wear and both forecasts again from the replies alone, with the numbers on this page.
- That the lift carries the capacity asked for. The 3% is tried for every fleet, at both speeds at which riders board.
- The limits on evening out. All 3,721 changes from one fleet to another are tried at the end of the first lap, and a sample at other moments. The two hours are tried on bunches, after runs of failed grips, withdrawals or pulls, and after random days.
- That waiting riders do board, that the queues account for them, and which cabins are fed in or put away, including when a spare replaces a withdrawn one. For a lift with no cabin out, that's also which garage feeds it, and how promptly that cabin boards and is launched.
- The counts in `wanted`, `cabins`, `capacity` and `withdrawn`.
- That no cabin touches one that's held at the grip test.
- That a held cabin is emptied in a storm.
- That no command is lost to silence, blank lines, a hang-up or unread replies, and that none is run behind a bad line. Hang-ups after more than 1,000 bytes are only tried on the built server, on Linux.
- The real-time clock, clients that act at once, the limits on a line, and on the built server, the longest queues, a whole fleet wearing out or being pulled, and `server_full`.

Overflow in the odometer and the counters is checked at run time.
