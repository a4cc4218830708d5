# Notes

## Rules that must always hold
1. An acknowledged request keeps its position and its answer through every later switch, whether that changes the mode or only moves the lead.
2. Once a replica has frozen a mode, it never acknowledges new work in it.
3. A request takes effect at most once, however often it's retried, even across a switch. One that was never acknowledged may still take effect, and its client can't tell whether it did.
4. The answers are those that a single copy of the records would give, and nobody reads a value that's older than a write they could have known of.
5. Every run ends. A client with a majority in reach and nothing being lost has every request acknowledged. Any other client gives up if one request times out 200 times after the workload's last fault line. From then on it sends nothing, has nothing more acknowledged, and ignores the messages that are still sent to it and counted.
6. Every switch is reported, with its cause and its cost. A finished switch's cost says `the last at` exactly when it pays for an attempt that began after it was over.
7. No switch is dated before the request named in its cause was sent, and no finished switch is listed after one that began only when it was already over.
8. A workload gives the very same report, for any seed, whether its repeats use `times` or are written out line by line.
9. No workload over the limit is run, and none within it is refused for its size.
10. No attempt to switch to a mode begins while that mode isn't listed, and the service never starts in a mode that its setting leaves out.
11. Each row of a comparison agrees with the ordinary report for that run.
12. With no faults and no rival switch, the replica that's told to lead becomes the leader.
13. Doubling messages never multiplies a switch's cost by the size of the crowd.
14. An attempt that ships nothing takes no longer to simulate because the history is long.

## Other rules
- A client's timeout is (replicas + 3) × the longest delay + 1 ms. Once a request is old, it's an eighth of the request's age, up to an hour.
- A client complains at its second timeout in an epoch, or its third in the majority mode. It asks the replica after the leader to lead the switch, and the next one at each further timeout.
- A replica tells a retry from a second copy that the network made. In the chain, or as a majority leader, it passes on each retry but no second copy. A second copy never makes it ask for what it has missed, and a leader answers only one copy of such an ask.
- Two clients' requests overlap if they reach the leader less than one timeout apart. The service is quiet after a run of requests that don't overlap. That's 8, or a sixteenth of the history that the epoch inherited if that's more.
- A majority leader calls the roll after each such number of requests, and goes on counting meanwhile. A call is decided once, when the last replica answers it, even if the next has gone out by then.
- A switch's mode is chosen from the list as it is when the attempt begins, even if the complaint or the roll call was sent under another list.
- Of several `modes` settings, the last counts. An empty list is refused as one without `majority`.
- The cause `operator: direct is no longer allowed` names the mode that its leader was leaving. If that leader missed a switch, it may head a switch such as `majority -> majority`.
- The latest epoch that a replica knows of is the latest that it has frozen for or started, which is the one that it redirects clients to. A request or a roll call from a later epoch doesn't count.
- A replica that tries for a switch before it has heard of another is that one's rival, even if the other is over. Of two rivals, the one with the higher epoch number wins. With the same number, majority beats chain and chain beats direct, and then the higher leader wins.
- A millisecond's lines, and their repeats, happen before any message or timeout of that millisecond.
- Only a workload's first bad line is reported. A line that's over the limit and also wrong in another way gets the other message.
- A new partition replaces the last. A message is lost if its link is cut, or its recipient is down, when it's sent or when it arrives.
- A message is counted once, when it's sent, even if it's then lost or doubled. A request that's retried in several of a switch's attempts counts once in that switch.
- A node's messages to itself are instant, aren't counted, and are lost only if it crashes.
