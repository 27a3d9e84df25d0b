# Notes

## Open questions about the spec
- **Where does a cabin go when its grip fails at the top?** The spec speaks of "a garage". With only one, that cabin would have to ride down on the grip that failed. So each station has a garage.
- **Does the lift restart by itself after a failed grip?** Here it doesn't. It waits for `start`.
- **What is the time to bring everyone off while the lift stands still?** Here it's the time that would be needed if the lift restarted now.
- **Who may command the lift?** The spec names no sign-in, so anyone who can reach the port may send any command, including those meant for tests.
- **Does the lift outlive the process?** Here it doesn't. Each run begins with every cabin in the valley garage.
- The spec gives no protocol, sizes, speeds or wind limits. Those in README.md are our choice.

## Rules that must always hold
1. A cabin whose grip fails its test stops the lift, and doesn't leave the station.
2. No cabin is launched closer to the one ahead than the minimum spacing.
3. Nobody is ever put in the garage with a cabin.
4. The lift says it's empty only when everyone who boarded has left.
5. If nothing changes, everyone on board is off in the time that a poll gave.
6. The lift reaches the capacity that was asked for, with even gaps, and never stops the rope to do it.
