# Notes

## Open questions about the spec
- **Where does a cabin go when its grip fails at the top?** The spec speaks of "a garage". With only one, that cabin would have to ride down on the grip that failed. So each station has a garage.
- **Does the lift restart by itself after a failed grip?** Here it doesn't. It waits for `start`.
- **What is the time to bring everyone off while the lift stands still?** Here it's the time that would be needed if the lift restarted now.
- **Who may command the lift?** The spec names no sign-in, so anyone who can reach the port may send any command, including those meant for tests. So any client can end a storm's hold with `wind 0`, or take every connection and keep out another's `stop`.
- **Does the lift outlive the process?** Here it doesn't. Each run begins with every cabin in the valley garage. So after a restart it reports empty, whoever was on board, and has forgotten its faulty marks and any stop.
- **Should riders who have boarded, but not left the station, be launched into a gale?** Here they are, even if a storm held them there first, and the ride takes over ten minutes. They could step off instead.
- **Must the reported capacity be exact?** Here each cabin counts for 48 riders an hour, and some fleets carry a little more: 59 cabins are reported as 2,832 and carry 2,880. Gaps that differ by a meter would make it exact.
- The spec gives no protocol, sizes, speeds or wind limits. Those in README.md are our choice.

## Rules that must always hold
1. A cabin whose grip fails its test stops the lift, and doesn't leave the station.
2. No cabin is launched closer to the one ahead than the minimum spacing.
3. Nobody is ever put in the garage with a cabin.
4. The lift says it's empty only when everyone who boarded has left.
5. If nothing changes and no other grip fails, everyone on board is off in the time that a poll gave.
6. The lift reaches the capacity that was asked for, with even gaps, and never stops the rope to do it.

## Other rules
- A new lift is running but closed: it has been asked for a capacity of 0.
- The number of cabins is the fewest that make up the capacity, at 48 riders an hour each. None are added to make up for a rope that the wind has slowed.
- If too few cabins are sound, the request is still accepted, and those that are share the loop evenly.
- Cabins are put away at whichever station they're in, and fed from either garage, lowest number first.
- When the wind drops, the lift speeds up and reopens by itself, at once. That doesn't undo a `stop` or a failed grip.
- A grip that weakens on the rope holds until the next station.
- Only `repair` clears a faulty mark. Raising the force with `grip` doesn't.
- Riders who step off a held cabin count as having left, and as boarding again later. They rejoin the queue even if it's full.
- A held cabin is emptied and garaged in any wind, but `stop` pauses that.
