# Reviews

## 2027-01-09, after `pull` was added
**No bug found.**

Tried on the built server:
- The ticket's seven cases, and 144,000 random commands on 96 lifts, with a poll after each. About 3,300 were pulls that succeeded. The polls were checked for grips, spacing, garages, riders and withdrawals, and each run ended by counting down `clear_in` and `garage_in`.
- Sixteen clients at once on the real-time clock, a restart, and a server that was paused for 5 s.
- Odd numbers, spaces and line endings, lines at and over the limit, a line that never ends, and commands sent after a bad one.
- 20,000 polls sent by a client that was slow to read, and 4,000 `advance 3600` in one go. The latter kept another client waiting 13 ms at most.

The limits on evening out were searched in a separate model, which gave the same times as the server on the 17 histories that were replayed there:
- Every change from one fleet to another, at each second of the second lap, took at most 73 minutes to two cabins (limit 75) and 51 to any other number (limit 60).
- A search for the slowest run of capacity changes, withdrawals, restores and pulls found none over README.md's 117 minutes (limit 120).

### For the owner to decide
Each of these is deliberate and is in NOTES.md, but could hurt someone. Each begins on a new lift with a manual clock.

1. **Riders can't be kept from leaving in a cabin with a broken door.** After `capacity 48`, `riders valley 8`, `advance 16`, `stop`, a `pull 1` gets `error occupied`, though the ticket gives `ok` anywhere on the platform. After `withdraw 1`, `start`, `advance 20`, the eight are `uphill` in it. With a queue, that's so for the last 15 s of each cabin's 30 to 50 s on the platform. Should they step off and queue again? This is NOTES.md's open question.
2. **Riders who are still in the station are sent out into a gale.** After `capacity 48`, `riders valley 8`, `advance 16`, `wind 120`, `advance 3600`, eight riders have sat on the platform for an hour. After `wind 89`, `advance 40`, the rope has restarted by itself and they're `uphill`, with 646 s to go. Should they be let off where they are?
3. **Any client can undo another's `stop`.** One client sends `stop` during a `grip_fault`. A single `start` from a new connection then clears both, and the rope runs again. Should a stop have to be lifted by whoever made it?
4. **A restart puts withdrawn and faulty cabins back in service.** Fail or withdraw a cabin and set `wear_limit 95`, then restart. No cabin is faulty or withdrawn, the limit is 80, and the lift says `empty=yes` whoever was aboard. Should any of that be saved?
5. **Pulling the only cabin leaves riders waiting ten more minutes.** After `capacity 48`, `riders valley 8`, `advance 5`, `pull 1`, `restore 1`, nobody boards until second 616, in place of 16. The lift says `boarding=yes` meanwhile, with 64 cabins free. Should a spare go sooner?
