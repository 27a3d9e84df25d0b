# Detachable gondola lift

A simulated ski lift that resort software commands over TCP. Ask it for a carrying capacity, and it feeds cabins from its garages or puts them away, and varies their travel through the stations to even out the gaps, all while the rope keeps moving. Tests supply the wind, the riders and the weak grips.

    stet build
    tmp/main --listen 127.0.0.1:9000 --manual-clock

With `--manual-clock`, time passes only by `advance`, so a run repeats exactly. Without it, the lift also runs in real time, a second at a step. Nothing is saved, and nobody signs in, so listen only where every caller is trusted.

Here a client's lines are marked `>`, and 60 garaged cabins are left out:

    > capacity 1200
    ok
    > riders valley 20
    ok
    > grip 2 60
    ok
    > advance 60
    ok
    > poll
    lift time=60 state=grip_fault speed=0 wind=0 requested=1200 capacity=0 cabins=4 wanted=25 boarding=yes valley_queue=4 mountain_queue=0 boarded=16 alighted=0 aboard=16 empty=no clear_in=245
    cabin id=1 place=uphill at=120.00 riders=8 faulty=no
    cabin id=2 place=valley_grip_test at=0.00 riders=8 faulty=yes
    cabin id=3 place=valley_departure at=13.00 riders=0 faulty=no
    cabin id=4 place=valley_departure at=1.00 riders=0 faulty=no
    end
    > start
    ok

## The lift
It has 64 cabins, each 2 m long with 8 seats, and a `valley` and a `mountain` station 1,200 m apart. The minimum spacing on the rope is 40 m. In each station a cabin:

1. unclamps, and creeps along the 10 m arrival platform, at whose end its riders step off;
2. passes the switch to that station's garage;
3. creeps along the 25 m departure platform, where riders board. At full speed that takes 30 to 50 s, whichever leaves the most even gap;
4. has its grip tested, and is launched if that has at least 80% of its force.

A cabin that fails is marked faulty and held, and the lift stops. After `start`, its riders step off, one a second, and queue again. Then it goes to the garage, the rope moves, and a spare is fed in.

| Wind, km/h | Rope, m/s | Boarding |
|-|-|-|
| 0 to 49 | 5 | open |
| 50 to 69 | 3 | open |
| 70 to 89 | 2 | closed: riders are brought off, and cabins garaged |
| 90 and up | 0 | closed |

## The protocol
Each command is one line of at most 256 bytes. Apart from `status` and `poll`, the reply is `ok` or `error CODE`.

| Command | Does |
|-|-|
| `capacity N` | Asks for 0 to 2880 riders an hour each way. Each cabin carries 48. 0 closes the lift |
| `stop`, `start` | Stops the lift, or lets it run again after a stop or a failed grip |
| `repair ID` | Gives a garaged cabin (1 to 64) a new grip, and clears its mark |
| `status` | Replies with the `lift` line |
| `poll` | Replies with the `lift` line, a `cabin` line for each cabin, and `end` |
| `wind KMH` | Sets the wind, 0 to 300 |
| `riders STATION N` | Adds riders to a station's queue, up to 1,000,000 waiting |
| `grip ID PERCENT` | Sets a grip's force, 0 to 100. The lift finds out at its next test |
| `advance SECONDS` | Runs 0 to 3600 seconds at once |

The errors `out_of_range`, `queue_full` and `not_in_garage` change nothing. `bad_command`, `line_too_long` and `server_full` close the connection, as does a minute's silence.

| Field | Means |
|-|-|
| `time` | Simulated seconds since the start |
| `state` | `running`, `stopped`, `grip_fault` (waiting for `start`), `recovering` or `wind_hold` |
| `requested`, `capacity` | Riders an hour: asked for, and what the cabins in service carry at the present `speed` |
| `cabins`, `wanted` | How many are out of the garages, and how many should be |
| `boarded`, `alighted`, `aboard` | Riders who have got on, have got off, and are still on |
| `empty` | Whether everyone who boarded has left |
| `clear_in` | Seconds until everyone now on board is off, if the wind holds and no other grip fails. It supposes that a stopped lift is started now, and that a wind of 90 or more drops just below that now |
| `place` | `uphill`, `downhill`, or a station's name with `_arrival`, `_garage`, `_departure` or `_grip_test` |
| `at` | Meters from the start of that place |

## What's proved, and what's tested
Proved of the simulated lift, for any sequence of commands (src/lift.stet):
- A cabin with a weak grip is never launched. One that comes to its test is held, is marked faulty and stops the lift. The rope doesn't move while it's held, and it's only ever held or garaged while it has the mark.
- Two cabins on the same line are never closer than the minimum spacing.
- A cabin in a garage never has a rider.
- The riders in the cabins number those who boarded less those who alighted, and the lift counts as empty exactly when that's none.

Only tested:
- Reading commands and writing replies. Random days check the rules above again from the replies alone.
- That cabins keep moving, riders get off at the far station, and cabins don't touch on the platforms.
- That `clear_in` is right to the second, and the rules on wind.
- That the lift carries the capacity asked for, and that its gaps become even. Gaps are measured from launch to launch, at full speed. From the garage that takes one 10-minute lap. A change of capacity after that takes up to an hour, or 75 minutes if it's to two cabins. After a run of faults and changes, it takes up to two hours.
- The real-time clock, clients that act at once, and the longest queues on the built server.

Overflow in the odometer and the counters is checked at run time.
