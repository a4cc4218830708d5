# Notes

## Open questions
None.

## Rules that must always hold
1. A request that was acknowledged in one mode is in the same position, with the same answer, in every later mode.
2. Once a replica has frozen a mode, it never acknowledges new work in it.
3. A request takes effect only once, however often it's retried, even across a switch.
4. The answers are those that a single copy of the records would give, and nobody reads a value that's older than a write they could have known of.
5. A client with a majority in reach and nothing being lost has every request acknowledged, and every run ends.
6. Every switch is reported, with its cause and its cost.
7. No switch is dated before the request named in its cause was sent.
8. No finished switch is listed after one that began only when it was already over.
9. A finished switch's cost says `the last at` exactly when it pays for an attempt that began after it was over.
10. A workload gives the very same report, for any seed, whether its repeats use `times` or are written out line by line.
11. No workload over the limit is run, and none within it is refused for its size. In a comparison, the limit is on each run.
12. No attempt to switch to a mode begins while that mode isn't listed, and the service never starts in a mode that its setting leaves out.
13. Each row of a comparison agrees with the ordinary report for that run.
14. With no faults and no rival switch, the replica that's told to lead becomes the leader.
15. Moving the lead never loses or moves an acknowledged request, or applies a request twice.
16. Doubling messages never multiplies a switch's cost by the size of the crowd.
17. An attempt that ships nothing takes no longer to simulate because the history is long.
18. A client that has given up never sends anything again, or has another request acknowledged.

They all hold under every list of modes, however it changes midstream, and however the lead is moved.

## Other rules
- A replica may crash, but never lies or loses its disk.
- A request that was never acknowledged may take effect, at most once. A client that gives up can't tell whether it did.
- A client gives up at the 200th timeout of one request after the workload's last fault line, which a `modes` or `lead` line isn't, and doesn't send its remaining requests. It ignores whatever reaches it, though those messages are still sent and counted. Lasting heavy loss, such as 60%, can bring that about even with every replica up. It never gives up while the loss is 0% and a majority is in its reach.
- There are no checkpoints, so a switch's cost grows with the run. Where switches keep coming, as with 30% loss, twice the requests take at least four times as long to simulate.
- A client's timeout is (replicas + 3) × the longest delay + 1 ms. Once a request is old, it's an eighth of the request's age, up to an hour.
- A client complains at its second timeout in an epoch, or its third in the majority mode. It asks the replica after the leader to lead the switch, and the next one at each further timeout.
- A replica in the chain, or a majority leader, passes on each retry of a request, but not a second copy of a message that the network doubled.
- A second copy never makes a replica ask for what it has missed, and a leader answers only one copy of such a request.
- Two clients' requests overlap if they reach the leader less than one timeout apart.
- If direct is listed, the chain gives way to it after a run of requests that don't overlap. That's 8, or a sixteenth of the history that the epoch inherited if that's more.
- A majority leader calls the roll after each such number of requests, unless only the majority is listed. It goes on counting requests meanwhile. If every replica answers the same call, even after the next has gone out, it moves to the direct mode if that's listed and that many in a row didn't overlap, else to the chain if that's listed, and else stays.
- A roll call is decided once, when the last replica answers. A doubled answer doesn't reopen it.
- A switch's mode is chosen from the list as it is when the attempt begins, even if the complaint or the roll call was sent under another list.
- A leader leaves an unlisted mode only on a request that's new to its history, and not on a retry.
- Of several `modes` settings, the last counts. An empty list is refused as one without `majority`.
- A comparison has its `as written` row even if the workload's only `modes` line lists all three.
- The cause `operator: direct is no longer allowed` names the mode that its leader was leaving. If that leader missed a switch, it may head a switch such as `majority -> majority`.
- An idle service starts no switch, unless a replica is told to lead.
- The latest epoch that a replica knows of is the latest that it has frozen for or started, which is the one that it redirects clients to. A request or a roll call from a later epoch doesn't count.
- A replica that's told to lead before it has heard of another switch is that switch's rival, even if the other is over. If it still takes itself for the leader, it does nothing.
- Of two rival switches, the one with the higher epoch number wins. With the same number, majority beats chain and chain beats direct, and then the higher leader wins.
- A millisecond's lines, and their repeats, happen before any message or timeout of that millisecond.
- Only a workload's first bad line is reported. A line that's over the limit and also wrong in another way gets the other message.
- A new partition replaces the last. A message is lost if its link is cut, or its recipient is down, when it's sent or when it arrives.
- A message is counted once, when it's sent, even if it's then lost or doubled. A request that's retried in several of a switch's attempts counts once in that switch.
- A node's messages to itself are instant, aren't counted, and are lost only if it crashes.
- The records in the report are those of the longest history in the latest epoch.
