# Notes

## Open questions
SPEC.md is silent on these, so each has a decision that the owner may want to change.
- **Can a replica lie, or lose its disk?** No. A crashed replica hears nothing until it restarts, and then has all that it had before.
- **Does the service ever go back to a quicker mode?** Yes, since it's only "sometimes" crowded or missing a node. It leaves the chain when requests stop overlapping, and the majority mode when every replica answers again.
- **May a request that was never acknowledged take effect?** Yes, at most once. A client that gives up can't tell whether it did.

## Rules that must always hold
1. A request that was acknowledged in one mode is in the same position, with the same answer, in every later mode.
2. Once a replica has frozen a mode, it never acknowledges new work in it.
3. A request takes effect only once, however often it's retried, even across a switch.
4. The answers are those that a single copy of the records would give, and nobody reads a value that's older than a write they could have known of.
5. Every request is acknowledged in the end, if its client can reach a majority of the replicas.
6. Every switch is reported, with its cause and its cost.
