# Switching protocols in midstream

A simulator of a replicated record service that changes its protocol as it runs. It takes a workload, and reports every switch with its cause and its cost.

| Mode | How a request is acknowledged | It's left |
|-|-|-|
| direct | The client asks every replica, and all give the same position and answer. | for the chain on contention, or the majority on a failure |
| chain | The head orders it, it passes through every replica, and the tail answers. | for the majority on a failure, or direct once it's quiet |
| majority | A leader orders it, and more than half of the replicas vote for it. | for a new leader on a failure, or a quicker mode once every replica is back |

That's with all three modes listed, as they are by default. "Choosing the modes" says how to do without some.

To switch, one replica asks the others to freeze. Each stops signing for work in the old mode, and replies with its history. Once a majority has replied, the longest history from the latest *epoch* (one stretch of one mode) starts the next.

## Running it

    stet build
    tmp/main workloads/day.txt
    tmp/main workloads/storm.txt --seed 7
    tmp/main workloads/day.txt --compare
    echo 'at 0 ann add stock 5 times 3' | tmp/main --requests

The first report begins:

    Switch 1 at 310 ms: direct -> chain, led by r1
      cause    contention: the replicas disagreed about ann#7
      history  9 entries handed over
      cost     6 ms, 9 messages, 36 entries shipped, 3 requests retried

A switch may take several attempts. Its time, leader and cause all belong to the one that started the new mode, and the time is that of the attempt's first freeze. A switch that says `never finished` shows the attempt that would have won over the others.

Such a switch starts from the new mode of the last listed switch that was over by the time shown for it, or in that very millisecond, and else from the run's first mode. If more than half of the replicas ever froze for its attempt, counting the leader, its history reads like `none agreed, since too few replies reached r2`. Otherwise it reads `none agreed, for lack of a majority`.

A switch's cost is the time from that freeze until its leader starts the new mode; its freezes, replies, starts and redirects; the entries of history that those carried; and the requests that had to be sent again in the new mode. Attempts that failed count in a switch's messages, entries and retries, but not in its milliseconds. Its cost then ends like `, over 2 attempts, the first at 41 ms`, giving the earliest freeze among them all.

A failed attempt is charged to the next switch in the order of epochs, which isn't always the next in time. So a replica that was cut off and missed a switch can add to that switch's cost long afterward, by trying to make the same switch itself. If any of a finished switch's attempts made its first freeze in a later millisecond than the one in which the leader started the new mode, the cost says so. It ends like `, over 2 attempts, the first at 41 ms, the last at 5079 ms`, giving the latest of their first freezes.

Switches are listed in the order in which histories were handed on. So two rivals that were under way at once may show their times out of order. A switch that never finished is listed last, however early it began.

The report ends with each mode's requests, other messages and waits, and the final records. `--requests` lists each acknowledged request with its position and answer. The same workload and seed always give the same run.

It exits with 0 if every request was acknowledged, 1 if some weren't, 2 for a bad workload or option, and 3 if output was lost. A closed pipe ends it with 141.

A workload may have at most 10,000,000 requests divided by its number of replicas, rounded down and counting every repeat. That's 3,333,333 for three replicas. One with more is refused, at the line that takes it over.

The whole run is kept in memory. At the limit that takes about 2 GB with 3 or 99 replicas, and 4 GB with one. `--requests`, a switch late in the run or millions of clients can each make it two or three times as much, and so can 100,000 clients at once on 99 replicas. After every switch each replica has its own copy of the whole history, so a long run with heavy loss is slow. An attempt that fails copies none.

## Workloads

Settings come first. Times are in milliseconds, up to 1,000,000,000, and `#` starts a comment.

| Line | Meaning |
|-|-|
| `replicas 3` | There are replicas r1 to r3, as by default. The most is 99. |
| `delay 2 5` | A message takes 2 to 5 ms, as by default. The most is 60,000. |
| `seed 1` | The seed for the network's choices, which is 1 by default. |
| `modes direct majority` | Only these modes may be used. The default is all three. |
| `at 0 ann put stock 9` | The client ann sets a record to a 64-bit number. |
| `at 5 ann get stock` | She reads it. A client sends one request at a time, and queues the rest. |
| `at 9 bob add stock -1 times 20 every 30` | A missing record counts as 0, and an overflow changes nothing. Any request can take `times`, with or without `every`. |
| `at 50 crash r2`, `at 90 restart r2` | The replica is down in between, and keeps its state. |
| `at 50 partition r1 ann`, `at 90 heal` | These nodes can reach only each other in between. |
| `at 0 lose 5%`, `at 0 duplicate 5%`, `at 0 stall 5%` | From then on, this share of messages is lost, doubled, or delivered late and out of order. |
| `at 500 modes majority` | From then on, only these modes may be used. |
| `at 250 lead r2` | r2 begins a switch, with itself as the leader. |

Lines for the same millisecond happen in the file's order. A line with `times` acts exactly as that many lines would, written in its place, each with its own time.

## Choosing the modes

From quickest to sturdiest, the modes are direct, chain and majority. A `modes` line lists them in any order, each at most once, and has to include `majority`. No client may be called `modes`.

- The service starts in the setting's quickest mode, led by r1. That isn't a switch.
- Contention leads to the chain if it's listed, and otherwise to the majority. Failure always leads to the majority.
- A quiet chain stays unless direct is listed.
- Once every replica answers a roll call, the majority gives way to direct if it's quiet and direct is listed, else to the chain if that's listed, and else stays. While only the majority is listed, no roll is called.

An `at` line replaces the list at once, without messages, at every replica, even one that's down or cut off. It isn't a fault, and switches under way carry on. When the leader of an unlisted mode next adds a request to its history, it handles the request as usual. Then it leads a switch to the next sturdier listed mode, with a cause like `operator: chain is no longer allowed`.

### Planning maintenance

List only the majority a while before the replica goes down, and list the others again when it's back. A new list starts no switch on an idle service, so make sure that a request comes in between. workloads/maintenance.txt does this:

    at 200 modes majority
    at 200 ops get stock

    at 300 crash r3
    at 600 restart r3
    at 600 modes direct chain majority

There the longest wait is 28 ms. Without the `modes` lines it's 79 ms, since a client has to time out before the service switches. `--compare` shows both.

### Taking the leader down

Move the lead first, with a `lead` line. workloads/leader_maintenance.txt does this for r1:

    at 200 modes majority
    at 200 ops get stock
    at 250 lead r2

    at 300 crash r1
    at 600 restart r1
    at 600 modes direct chain majority

Its report has:

    Switch 2 at 250 ms: majority -> majority, led by r2
      cause    operator: r2 was told to lead
      history  12 entries handed over
      cost     7 ms, 8 messages, 47 entries shipped, 1 request retried

The longest wait is 28 ms, against 110 ms without the `lead` line. A client learns of the new leader by a redirect, so one that sends nothing until the old leader is down may still wait for a timeout.

- The replica takes the latest epoch that it knows of, started or not, and tries for the next, in the same mode. If that mode is no longer listed, it tries for the next sturdier one that is.
- Telling it takes no message and no request, so it tries even if it's cut off or the service is idle.
- Nothing happens, then or later, if it's down, or is already serving that epoch as its leader.
- A line makes one attempt at most, which can fail or lose to a rival like any other. A second line can make another, and later switches may move the lead again.
- The line isn't a fault, and every run of `--compare` keeps it. No client may be called `lead`.

### Comparing them

`--compare` runs the workload under each of the four lists, with the same seed and without its own `modes` lines. If it has any, a fifth run, `as written`, keeps them. It prints only a table, which for workloads/day.txt is:

    modes                  acknowledged  switches  entries  messages  busiest  median wait  longest wait
    direct chain majority            86         4      797       540      198        11 ms         85 ms
    direct majority                  86         2      360       571      270        10 ms         26 ms
    chain majority                   86         2      475       458      186        13 ms         80 ms
    majority                         86         0        0       502      259        10 ms         13 ms

- `switches` counts those that finished.
- `entries` is all that switches shipped, finished or not.
- `messages` is the modes' and the switches' together.
- `busiest` is the most of those messages that any one replica sent.
- The waits are over all acknowledged requests, and are blank if there are none.

So on that day, staying in the majority has the shortest waits, and doing without direct sends the fewest messages.

A comparison exits with 0 if every run acknowledged every request, and otherwise with 1. It works with `--seed`, and is refused with `--requests`. The limit on requests is on each run. The runs go one at a time, so it takes about the memory of the largest, and the time of them all.

## What's proved

The proofs are about the nodes that the simulator runs, with 1 to 99 replicas and any number of clients. They hold however messages are lost, doubled or reordered, whenever timeouts fire, however the list of modes changes and whenever a replica is told to lead. They assume that a replica never lies, and keeps its state through a crash. The names in brackets say where the claims are.

Requests and answers:

- An acknowledged request has the same position and answer at every replica that has started a later epoch. No position is acknowledged for two requests (`Cluster`).
- No request is acknowledged twice, or is in a history twice (`Cluster`, `History`).
- A history's records and answers are those of a single copy that applies its requests once each, in order. That includes overflows (`History`).
- Only a request that a client made, with the operation that it gave, is acknowledged or put in a history. A client moves on to its next request only once this one is acknowledged (`Cluster`).
- A client that has given up never sends anything again, or has another request acknowledged (`Client`, `Cluster`). A request that it sent earlier may still take effect. When it gives up is only tested.
- A request is ordered after all those that were acknowledged, to any client, before it was first sent (`Cluster`).
- At every moment, the longest history of the latest epoch has every acknowledged request, with its position and answer (`Cluster.history`). It may also have requests that weren't acknowledged. A later switch may reorder or drop those, but never so as to change an acknowledged answer.
- A replica that applies the leader's entry gets the leader's position and answer (`History.replay`).

Switches:

- A replica that's asked to freeze an epoch does so for good. It never adds to that epoch's history or signs for a request in it again (`Replica.receive`, `Cluster`). What it signed earlier may still reach a client afterward.
- Every node starts in the quickest listed mode, led by r1 (`Cluster.new`).
- The replicas all have the same list of modes, and only the operator changes it. No attempt to switch to a mode begins while that mode isn't listed (`Cluster`).
- When the leader of an unlisted mode adds a client's request to its history, it freezes that mode and picks a sturdier one that's listed (`Replica.receive`). That it then asks the others to freeze is only tested.
- A replica that's told to lead freezes the latest epoch that it knows of, and asks every replica to, so that it can lead the next. It picks the same mode if that's listed, and else the next sturdier one that is. If it's already serving that epoch as its leader, it does nothing (`Replica.take_lead`). A replica that was down or cut off may not know of the latest switch, so it may do nothing, or lose to that switch.

Costs and the limit:

- Each recorded attempt that started its mode becomes a switch. A switch's leader, cause, time and end all come from one attempt (`Ledger.switches`).
- A switch's messages, entries and retries are those recorded for that attempt, and for the failed ones just before it in the order of epochs. The time of its last attempt is the latest at which one of them began (`Ledger.switches`). The order of the switches, the mode that a finished one left and the time of its first attempt are only tested.
- A switch that never finished starts from the new mode of the last switch above it that was over by its time, or else from the first mode (`Ledger.switches`). The reason that it gives for not finishing is only tested.
- A replica makes its reply to a freeze without copying its history (`Replica.frozen_reply`). That an outage is quick to simulate is only tested.
- No workload is run, alone or in a comparison, if the requests that were read from it are over the limit, counting repeats (`parse`, `simulator.run`). That limits the number of requests, and not memory or time.

The proofs don't cover:

- That any request is acknowledged, or that any switch finishes.
- Reading the workload, running the network and the clock, recording the attempts, or printing the report.
- That the program never panics. An index or a count that went out of range would stop it.

## What's only tested

These are tried on generated workloads with faults, and most of them under changing lists of modes and with `lead` lines too:

- That a client has every request acknowledged, however long it has waited, once the network settles with a majority in its reach and no loss. Also that the run ends.
- That a client whose messages are being lost gives up at a request's 200th timeout.
- That each try at a request costs only a few messages for each replica, however many are doubled.
- That a crowd's run sends only a few histories for each replica and attempt, however many messages are doubled.
- That, with every mode listed, the majority mode ends soon after every replica is back, even under a crowd, and doesn't give way to a quicker mode while one stays down.
- That the workload's requests are the ones that the clients make, and that the printed requests, answers, times, waits and final records are right. The answers and records are compared with a plain map's.
- That a workload within the limit isn't refused for its size, and that one over it is refused at the right line.
- That a workload gives the same report whether its repeats use `times` or are written out.
- The recording and printing of each switch's cause, history and cost, and of each mode's messages. The counts are compared with what a twin of each node sends.
- That a cost says `the last at` just when one of its attempts began after the switch was over.
- That no switch is dated before the request named in its cause was sent, and that no finished switch is listed after one that began only when it was already over.
- That the list that the replicas go by is the one in the workload's setting, or in its latest `modes` line.
- That, with no faults and no rival, the replica that's told to lead is the leader within a round trip.
- That each row of a comparison agrees with the ordinary report for that run. `busiest` is compared with what the twins send.

What counts as quiet is compared with a slow model. Otherwise, which mode is chosen and when, that a replica that's down ignores a `lead` line, when a client gives up, the workload format, the simulated network and the exit codes are tested mostly by examples. Memory was only measured by hand.

## The code in src/

- The nodes' rules are in replica and client, with messages, epochs, modes, trips, receipts, handover, history, backlog and monitor. cluster joins the nodes.
- The proof is in single_copy (what the right answers are), conduct (what a replica may do), worlds (why a handover is safe), agreement (why each step keeps that so), origins (where requests come from) and precedence (why they stay in order).
- The command is in main, with workload, simulator, network, ledger, report and comparison.
