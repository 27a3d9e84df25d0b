# Notes

## Open questions about the spec
None is open.

## Rules that must always hold
1. A cabin whose grip fails its test stops the lift, and doesn't leave the station.
2. No cabin is launched closer to the one ahead than the minimum spacing.
3. Nobody is ever put in the garage with a cabin.
4. The lift says it's empty only when everyone who boarded has left.
5. If nothing changes and no other grip fails, a poll's forecasts come true. Everyone on board is off in the time that `clear_in` gave, and a withdrawn cabin enters a garage, empty, at the very second that `garage_in` gave.
6. The lift reaches the capacity that was asked for, with even gaps, and never stops the rope to do it.
7. Every worn or pulled cabin is withdrawn. Nobody boards a withdrawn cabin, and it never leaves a garage until it's restored. So once `pull` has answered `ok`, that cabin isn't launched until then.
8. A withdrawal or a pull never stops or slows the rope, or changes when anyone aboard gets off. After a pull, every other cabin on that platform keeps its launch.
9. No `stop` is lost to silence or a blank line before it, or, within README.md's limit, to its sender hanging up.
10. An open lift whose rope is moving never goes more than a second with no cabin out.

## Other rules
These are the rules that neither SPEC.md nor README.md gives.

- The minute for an unfinished line runs from the last byte that arrived. The connection is then closed with no message.
- On a full server, a connection that has never sent anything can usually be displaced after 5 s. It then gets `server_full`.
- The 256 bytes apply to a blank line too, so a longer one gets `line_too_long`.
- The lift wants the fewest cabins that make up the capacity, and adds none for a rope that the wind has slowed. If too few are neither faulty nor withdrawn, the request is still accepted, and those that are left share the loop evenly.
- A spare is fed in only while `cabins`, which counts the withdrawn that are still out, is below `wanted`. A sound cabin that isn't withdrawn is put away only while those that are out and not withdrawn exceed `wanted`.
- Cabins are put away at whichever station they're in, and fed from either garage, lowest number first.
- After a pull, the station spaces its next launch as if the pulled cabin's had been used, unless it's feeding a lift with no cabin out.
- When the wind drops, the lift speeds up and reopens by itself, at once.
- Riders who have boarded, but not left the station, are launched into a gale, even if a storm held them there first.
- A grip that weakens on the rope holds until the next station.
- A held cabin is emptied and garaged in any wind, but `stop` pauses that. Its riders count as having left, and as boarding again later, and they rejoin the queue even if it's full.
