# Reviews

**No question is open.** The owner had 5, 6 and 9 below mended, along with README.md's "up to 2% more", though a newcomer to a full server still gets `server_full`. The others (1 to 4, 7 and 8) are settled as built. Each review describes the lift as it was then.

## 2027-01-09, after `pull` was added
**No bug found.**

Tried on the built server:
- The ticket's seven cases, and 144,000 random commands on 96 lifts, with a poll after each. About 3,300 were pulls that succeeded. The polls were checked for grips, spacing, garages, riders and withdrawals, and each run ended by counting down `clear_in` and `garage_in`.
- Sixteen clients at once on the real-time clock, a restart, and a server that was paused for 5 s.
- Odd numbers, spaces and line endings, lines at and over the limit, a line that never ends, and commands sent after a bad one.
- 20,000 polls sent by a client that was slow to read, and 4,000 `advance 3600` in one go. The latter kept another client waiting 13 ms at most.

The limits on evening out were searched in a separate model, which gave the same times as the server on the 17 histories that were replayed there:
- Every change from one fleet to another, at each second of the second lap, took at most 73 minutes to two cabins (limit 75) and 51 to any other number (limit 60).
- A search for the slowest run of capacity changes, withdrawals, restores and pulls found none over README.md's 117 minutes (limit 120).

### For the owner to decide
Each of these is deliberate and is in NOTES.md, but could hurt someone. Each begins on a new lift with a manual clock.

1. **Riders can't be kept from leaving in a cabin with a broken door.** After `capacity 48`, `riders valley 8`, `advance 16`, `stop`, a `pull 1` gets `error occupied`, though the ticket gives `ok` anywhere on the platform. After `withdraw 1`, `start`, `advance 20`, the eight are `uphill` in it. With a queue, that's so for the last 15 s of each cabin's 30 to 50 s on the platform. Should they step off and queue again?
2. **Riders who are still in the station are sent out into a gale.** After `capacity 48`, `riders valley 8`, `advance 16`, `wind 120`, `advance 3600`, eight riders have sat on the platform for an hour. After `wind 89`, `advance 40`, the rope has restarted by itself and they're `uphill`, with 646 s to go. Should they be let off where they are?
3. **Any client can undo another's `stop`.** One client sends `stop` during a `grip_fault`. A single `start` from a new connection then clears both, and the rope runs again. Should a stop have to be lifted by whoever made it?
4. **A restart puts withdrawn and faulty cabins back in service.** Fail or withdraw a cabin and set `wear_limit 95`, then restart. No cabin is faulty or withdrawn, the limit is 80, and the lift says `empty=yes` whoever was aboard. Should any of that be saved?
5. **Pulling the only cabin leaves riders waiting ten more minutes.** After `capacity 48`, `riders valley 8`, `advance 5`, `pull 1`, `restore 1`, nobody boards until second 616, in place of 16. The lift says `boarding=yes` meanwhile, with 64 cabins free. Should a spare go sooner?

## 2027-01-09, a second look at the same code
**No bug found in what the lift does.** One figure in README.md is slightly off:
- After `wind 55`, `capacity 48`, `riders valley 1000` and `advance 3600` five times, the lift has `capacity=28` and `boarded=144`. That's 28.8 an hour, or 2.9% more, and README.md allows "up to 2% more". The difference is under one rider an hour, and no other fleet that was tried went over.

Tried on the built server, where the first review hadn't looked:
- 40,000 random commands each against the builds from before withdrawals and before `pull`, using only the commands that each knew. Every reply and poll was the same, apart from the added fields.
- What each fleet of 1 to 60 carries in 100 hours, after a gale has sent cabins to the garages: odd fleets at 3 m/s, and even ones at 5. None carried less than its `capacity`, and the queues added up.
- The two hours for evening out, with wind, failed grips and repairs added to the search, in a new model. The slowest of 114 searches took 117 minutes, as README.md says. The server matched the 20 slowest to the meter.
- Clients that go silent, send a byte every 20 s, half-close, reset, hang up unread or speak HTTP. Also a full server, 5,000 clients polling at once, 21,000 short connections, and bad options.
- 200 clients flooding `advance`, which kept another waiting 1.7 s and cost the real-time clock nothing. A shutdown during a flood took 3.6 s.

### For the owner to decide
These follow the five above, and also come from rules in README.md or NOTES.md. Each begins on a new lift.

6. **A `stop` can go unrun, and the rope keeps moving.** It gets no `ok`, but a client that doesn't wait for one won't know. Should a control connection survive these, or have a place kept for it?
   - A client is silent for 62 s and then sends `stop`. Its connection has been closed, with no message.
   - A client sends a blank line and then `stop`. It gets `error bad_command`, and is cut off.
   - Other clients hold every connection (40, with a limit of 64 files). A newcomer's `stop` gets `error server_full`.
   - A client sends 11 polls and `stop` in one write, and hangs up without reading. With 10 polls the lift stops. Neither page mentions this one.
7. **`repair` can send a cabin out while the mechanic is still at it.** A failed test doesn't withdraw a cabin. After `grip 1 60`, `capacity 48`, `advance 40`, `start`, `advance 1`, `capacity 2880`, `repair 1`, cabin 1 leaves the garage in the next second. Only a `withdraw` beforehand keeps it in. Should a failed cabin need `restore` too?
8. **A gale leaves people on the mountain, and the lift says `empty=yes`.** After `capacity 1200`, `advance 600`, `riders mountain 100`, `wind 70`, `advance 3600`, every cabin is garaged and `mountain_queue=100`. That meets SPEC.md, since they never boarded. Should they be brought down first?
9. **A failed grip causes the same wait as the pull in 5.** After `capacity 48`, `grip 1 60`, `riders valley 8`, `advance 40`, `start`, the eight are off by second 48, and don't board again until 634, with 63 spares free. Should a spare go sooner?
