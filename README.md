# Switching protocols in midstream

A simulator of a replicated record service that changes its protocol as it runs. It takes a workload, and reports every switch with its cause and its cost.

| Mode | How a request is acknowledged | It's left |
|-|-|-|
| direct | The client asks every replica, and all give the same position and answer. | for the chain on contention, or the majority on a failure |
| chain | The head orders it, it passes through every replica, and the tail answers. | for the majority on a failure, or direct once it's quiet |
| majority | A leader orders it, and more than half of the replicas vote for it. | for a new leader on a failure, or a quicker mode once every replica is back |

To switch, one replica asks the others to freeze. Each stops signing for work in the old mode, and replies with its history. Once a majority has replied, the longest history from the latest *epoch* (one stretch of one mode) starts the next.

## Running it

    stet build
    tmp/main workloads/day.txt
    tmp/main workloads/storm.txt --seed 7
    echo 'at 0 ann add stock 5 times 3' | tmp/main --requests

The first report begins:

    Switch 1 at 310 ms: direct -> chain, led by r1
      cause    contention: the replicas disagreed about ann#7
      history  9 entries handed over
      cost     6 ms, 9 messages, 36 entries shipped, 3 requests retried

A switch may take several attempts. Its time, leader and cause all belong to the one that started the new mode, and the time is that of the attempt's first freeze. A switch that says `never finished` shows the attempt that would have won over the others.

A switch's cost is the time from that freeze until its leader starts the new mode; its freezes, replies, starts and redirects; the entries of history that those carried; and the requests that had to be sent again in the new mode. Attempts that failed count in a switch's messages, entries and retries, but not in its milliseconds. Its cost then ends like `, over 2 attempts, the first at 41 ms`, giving the earliest freeze among them all.

A failed attempt is charged to the next switch in the order of epochs, which isn't always the next in time. So a replica that was cut off and missed a switch can add to that switch's cost long afterward, by trying to make the same switch itself. If any of a finished switch's attempts made its first freeze in a later millisecond than the one in which the leader started the new mode, the cost says so. It ends like `, over 2 attempts, the first at 41 ms, the last at 5079 ms`, giving the latest of their first freezes.

Switches are listed in the order in which histories were handed on. So two rivals that were under way at once may show their times out of order. A switch that never finished is listed last, however early it began.

The report ends with each mode's requests, other messages and waits, and the final records. `--requests` lists each acknowledged request with its position and answer. The same workload and seed always give the same run.

It exits with 0 if every request was acknowledged, 1 if some weren't, 2 for a bad workload or option, and 3 if output was lost. A closed pipe ends it with 141.

A workload may have at most 10,000,000 requests divided by its number of replicas, rounded down and counting every repeat. That's 3,333,333 for three replicas. One with more is refused, at the line that takes it over.

The whole run is kept in memory. At the limit that takes about 2 GB with 3 or 99 replicas, and 4 GB with one. `--requests`, a switch late in the run or millions of clients can each make it two or three times as much. Every switch copies whole histories, so a long run with heavy loss is slow.

## Workloads

Settings come first. Times are in milliseconds, up to 1,000,000,000, and `#` starts a comment.

| Line | Meaning |
|-|-|
| `replicas 3` | There are replicas r1 to r3, as by default. The most is 99. |
| `delay 2 5` | A message takes 2 to 5 ms, as by default. The most is 60,000. |
| `seed 1` | The seed for the network's choices, which is 1 by default. |
| `at 0 ann put stock 9` | The client ann sets a record to a 64-bit number. |
| `at 5 ann get stock` | She reads it. A client sends one request at a time, and queues the rest. |
| `at 9 bob add stock -1 times 20 every 30` | A missing record counts as 0, and an overflow changes nothing. Any request can take `times`, with or without `every`. |
| `at 50 crash r2`, `at 90 restart r2` | The replica is down in between, and keeps its state. |
| `at 50 partition r1 ann`, `at 90 heal` | These nodes can reach only each other in between. |
| `at 0 lose 5%`, `at 0 duplicate 5%`, `at 0 stall 5%` | From then on, this share of messages is lost, doubled, or delivered late and out of order. |

Lines for the same millisecond happen in the file's order. A line with `times` acts exactly as that many lines would, written in its place, each with its own time.

## What's proved

These hold for the nodes that the simulator runs, with 1 to 99 replicas and any number of clients, however messages are lost, duplicated or reordered and whenever timeouts fire.

- An acknowledged request has the same position and answer at every replica that has started a later epoch. No position is acknowledged for two requests, and no request in two positions (`Cluster`).
- A replica that's told to freeze an epoch does so for good. It never adds to that epoch's history or signs for a request in it again (`Replica.receive`, `Cluster`). What it signed earlier may still reach a client afterward.
- No history has a request twice. Its records and answers are those of a single copy that applies its requests once each, in order. That includes the arithmetic of get, put and add, and overflows (`History`).
- Every acknowledgement is of a request that a client made, with the operation that it gave. No request is acknowledged twice, a client moves on from a request only once that very request is acknowledged, and no history has a request that nobody made (`Cluster`).
- A request is ordered after all those that were acknowledged, to any client, before it was made (`Cluster`).
- At every moment, the longest history of the latest epoch has every acknowledged request in its position. Each acknowledged answer is the one that a single copy would give after the requests before it in that history (`Cluster.history`). Those may include requests that weren't acknowledged, which a later switch may still reorder or replace, though never so as to change an acknowledged answer.
- A replica that applies the leader's entry always gets the leader's position and answer (`History.replay`).

Of the attempts that were recorded, each one that started its mode becomes a switch, and a switch's leader, cause, time and end all come from one attempt. Its counts of messages, entries and retries are those recorded for that attempt and for the failed ones just before it in the order of epochs, whenever they were made, and the time that it keeps for its last attempt is the latest at which one of those began (`Ledger.switches`).

No workload is run if the requests that were read from it, with their repeats, are over the limit (`parse`, `simulator.run`).

The proofs stop at the cluster, the ledger and that limit. They don't cover how the simulator drives the cluster and fills the ledger, or the report that reads them. Nothing proves that any request is acknowledged, or that the program never panics: an index or a count that went out of range would stop it.

## What's only tested

These are tried on generated workloads with faults:

- That requests are acknowledged at all, once the network settles with a majority in reach.
- That each try at a request costs only a few messages for each replica, however many are doubled.
- That the majority mode ends soon after every replica is back, even under a crowd, and doesn't give way to a quicker mode while one stays down.
- That the workload's requests are the ones that the clients make, and that the printed requests, answers, times, waits and final records are right. The answers and records are compared with a plain map's.
- That a workload within the limit isn't refused for its size, and that one over it is refused at the right line.
- That a workload gives the same report whether its repeats use `times` or are written out.
- The recording and printing of each switch's cause, history and cost, and of each mode's messages. The counts are compared with what a twin of each node sends.
- That a cost says `the last at` just when one of its attempts began after the switch was over.
- That no switch is dated before the request named in its cause was sent, and that no finished switch is listed after one that began only when it was already over.

What counts as quiet is compared with a slow model. Otherwise, which mode is chosen and when, the workload format, the simulated network and the exit codes are tested mostly by examples.

## The code in src/

- The nodes' rules are in replica and client, with messages, epochs, receipts, handover, history, backlog and monitor. cluster joins the nodes.
- The proof is in single_copy (what the right answers are), conduct (what a replica may do), worlds (why a handover is safe), agreement (why each step keeps that so), origins (where requests come from) and precedence (why they stay in order).
- The command is in main, with workload, simulator, network, ledger and report.
