# Notes

## Open questions about the spec
None is open.

## Rules that must always hold
1. A cabin whose grip fails its test stops the lift, and doesn't leave the station.
2. No cabin is launched closer to the one ahead than the minimum spacing.
3. Nobody is ever put in the garage with a cabin.
4. The lift says it's empty only when everyone who boarded has left.
5. If nothing changes and no other grip fails, everyone on board is off in the time that a poll gave.
6. The lift reaches the capacity that was asked for, with even gaps, and never stops the rope to do it.
7. Nobody boards a withdrawn cabin, and it never leaves a garage until it's restored. Every worn cabin is withdrawn.
8. If nothing changes and no other grip fails, a withdrawn cabin enters a garage, empty, at the very second that `garage_in` gave.
9. A withdrawal never stops or slows the rope, or changes when anyone aboard gets off.
10. Once `pull` has answered `ok`, that cabin isn't launched until it's restored.
11. A pull never stops or slows the rope, and every other cabin on that platform keeps its launch.
12. No `stop` is lost to silence or a blank line before it, or, within README.md's limit, to its sender hanging up.
13. An open lift whose rope is moving never goes more than a second with no cabin out.

## Other rules
- The protocol, sizes, speeds and wind limits are those in README.md.
- Every client is trusted. Anyone who can reach the port may send any command, including those meant for tests, and may take every connection.
- The minute for an unfinished line runs from the last byte that arrived. The connection is then closed with no message.
- On a full server, a connection that has never sent anything may lose its place to a newcomer, usually after 5 s. It then gets `server_full`.
- The 256 bytes apply to a blank line too, so a longer one gets `line_too_long`.
- A restart begins a new simulation, with every cabin in the valley garage. Riders, stops, faulty marks, readings, withdrawals and the wear limit are all forgotten.
- A new lift is running but closed: it has been asked for a capacity of 0.
- The reported capacity is nominal. Each cabin counts for 48 riders an hour, though some fleets carry a little more: 59 cabins are reported as 2,832 and carry 2,880.
- The number of cabins is the fewest that make up the capacity. None are added to make up for a rope that the wind has slowed.
- If too few cabins are neither faulty nor withdrawn, the request is still accepted, and those that are left share the loop evenly.
- Each station has a garage, so no cabin rides on a grip that has failed. Cabins are put away at whichever station they're in, and fed from either garage, lowest number first.
- After a failed grip, the lift waits for `start`.
- While the lift stands still, `clear_in` and `garage_in` are the times that it would need if it restarted now.
- When the wind drops, the lift speeds up and reopens by itself, at once. That doesn't undo a `stop` or a failed grip.
- Riders who have boarded, but not left the station, are launched into a gale, even if a storm held them there first.
- A grip that weakens on the rope holds until the next station.
- Only `repair` clears a faulty mark. Raising the force with `grip` doesn't.
- Riders who step off a held cabin count as having left, and as boarding again later. They rejoin the queue even if it's full.
- A held cabin is emptied and garaged in any wind, but `stop` pauses that.
- Unless it's pulled, a withdrawn cabin is garaged at the next switch that it comes to. One on a departure platform keeps its riders and its launch, and takes its test first.
- `pull` puts an empty cabin from a departure platform in that station's garage at once, in any state or wind, and withdraws it. It takes no test, so it keeps its reading and isn't marked faulty.
- A pulled cabin's launch goes unused, and the station spaces its next launch as if it had been used. The exception is a station that feeds a lift with no cabin out.
- A lift with no cabin out feeds in just one at once. Any others wait for an even gap, even at the other station.
- `pull` of a cabin whose riders have boarded gets `occupied`, and changes nothing. Rules 3 and 9 have no exception for it.
- A cabin that isn't on a departure platform gets `not_departing` from `pull`, whether or not it has riders.
- `garage_in` supposes that a cabin will pass a test that it hasn't taken yet, since the lift doesn't know a grip's force until then.
- Only `restore` ends a withdrawal, and it refuses a faulty or worn cabin, even a faulty one that isn't withdrawn. Neither `repair` nor a lower wear limit ends one.
- Each test, passed or failed, records the force that it found as the cabin's reading. Only `repair` clears that.
- A cabin is worn while its reading is at least 80 and under the wear limit. It's withdrawn the moment that it becomes worn, even in a garage, but its grip still passes. A failed test doesn't withdraw a cabin.
- A spare is fed in only while `cabins`, which counts the withdrawn that are still out, is below `wanted`. So a withdrawn cabin isn't replaced until it's garaged.
- Other cabins are put away only while those that are out and not withdrawn exceed `wanted`.
- The two hours for evening out run from when the last withdrawn cabin is garaged.
