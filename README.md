# Switching protocols in midstream

This program simulates a record service that keeps a copy of its data on each of several replicas. The service changes its protocol as it runs. It uses a quick one while things are quiet, and sturdier ones when clients compete or a replica fails.

You give it a workload, which says what the clients ask for and what goes wrong. It reports every switch of protocol, with its cause and its cost. So you can see what a crash would do to your clients, rehearse maintenance, or find out whether switching pays at all.

## A first run

In workloads/crash.txt, a client called ann sets a record, one of the three replicas crashes, and then she changes the record. Each line begins with its time in milliseconds.

    at 0   ann put stock 9
    at 50  crash r3
    at 100 ann add stock -1

Build the program, and run it on that workload:

    stet build
    tmp/main workloads/crash.txt --requests

It prints this report:

    Switch 1 at 167 ms: direct -> majority, led by r2
      cause    failure: ann#2 timed out
      history  2 entries handed over
      cost     5 ms, 6 messages, 6 entries shipped, 1 request retried

    position  request  operation     answer  mode        sent  acknowledged
           1  ann#1    put stock 9        9  direct      0 ms          8 ms
           2  ann#2    add stock -1       8  majority  100 ms        179 ms

    mode      requests  messages  median wait  longest wait
    direct           1        22         8 ms          8 ms
    chain            0         0
    majority         1         5        79 ms         79 ms

    record  value
    stock       8

    2 of 2 requests acknowledged, with 1 switch.

### Reading the report

The report begins with the switches. The service started in the direct mode, which needs every replica. With r3 down, ann's second request, `ann#2`, timed out. So at 167 ms r2 led a switch to the majority mode, and handed it a history of both requests. The switch took 5 ms and 6 messages, which carried 6 entries of history between them, and ann had to send her request again.

The first table is there because of `--requests`. It lists each acknowledged request, with its position in the service's history and the answer that the client got.

The second table shows how many requests each mode acknowledged, how many messages it sent apart from those of switches, and how long clients waited. The crash made ann wait 79 ms in place of 8. A wait begins when the request is first sent, so it leaves out any time in the client's own queue.

The last table has the final records, and the last line says whether every request was acknowledged.

## How the service works

The service is always in one of three modes.

| Mode | How a request is acknowledged | It's left |
|-|-|-|
| direct | The client asks every replica, and all give the same position and answer. | for the chain on contention, or the majority on a failure |
| chain | The head orders it, it passes through every replica, and the tail answers. | for the majority on a failure, or direct once it's quiet |
| majority | A leader orders it, and more than half of the replicas vote for it. | for a new leader on a failure, or a quicker mode once every replica is back |

That's with all three modes listed, as they are by default. "Choosing the modes" says how to do without some.

To switch, one replica asks the others to freeze. Each stops signing for work in the old mode, and replies with its history. Once a majority has replied, the longest history from the latest *epoch* (one stretch of one mode) starts the next. The report's records are those of the longest history in the latest epoch too. An idle service starts no switch, unless a replica is told to lead.

A client that gets no answer keeps retrying, but less and less often. So after an hour's outage, it may wait 21 more minutes on a healthy network.

A client that can't reach a majority, or whose messages keep being lost, gives up in the end and doesn't send its remaining requests. Heavy loss, such as 60%, can bring that about with every replica up. With a bare majority of 99 replicas, even 5% loss can.

## Running it

The program reads the workload from a file, or else from standard input.

    tmp/main workloads/day.txt
    tmp/main workloads/storm.txt --seed 7
    tmp/main workloads/day.txt --compare
    echo 'at 0 ann add stock 5 times 3' | tmp/main --requests

The same workload and seed always give the same run, and `--seed` takes the place of the workload's own seed. `--compare` is described under "Comparing them".

It exits with 0 if every request was acknowledged, 1 if some weren't, 2 for a bad workload or option, and 3 if output was lost. A closed pipe ends it with 141.

## Workloads

A workload has one setting or event on each line, and the settings come first. Times are in milliseconds, up to 1,000,000,000.

| Line | Meaning |
|-|-|
| `replicas 3` | There are replicas r1 to r3, as by default. The most is 99. |
| `delay 2 5` | A message takes 2 to 5 ms, as by default. The most is 60,000. |
| `seed 1` | The seed for the network's choices, which is 1 by default. |
| `modes direct majority` | Only these modes may be used. The default is all three. |
| `at 0 ann put stock 9` | The client ann sets a record to a 64-bit number. |
| `at 5 ann get stock` | She reads it. A client sends one request at a time, and queues the rest. |
| `at 9 bob add stock -1 times 20 every 30` | A missing record counts as 0, and an overflow changes nothing. Any request can take `times`, with or without `every`. |
| `at 50 crash r2`, `at 90 restart r2` | The replica is down in between, and keeps its state. |
| `at 50 partition r1 ann`, `at 90 heal` | These nodes can reach only each other in between. |
| `at 0 lose 5%`, `at 0 duplicate 5%`, `at 0 stall 5%` | From then on, this share of messages is lost, doubled, or delivered late and out of order. |
| `at 500 modes majority` | From then on, only these modes may be used. |
| `at 250 lead r2` | r2 begins a switch, with itself as the leader. |

Lines for the same millisecond happen in the file's order. A line with `times` acts exactly as that many lines would, written in its place, each with its own time.

`#` starts a comment, even inside a word, so `get item#2 times 3` reads `item` once. A line ends with LF or CR LF, and a lone CR doesn't end one. A no-break space doesn't separate words, so one that's pasted after a key is part of that key.

## Choosing the modes

From quickest to sturdiest, the modes are direct, chain and majority. A `modes` line lists them in any order, each at most once, and has to include `majority`. No client may be called `modes`.

- The service starts in the setting's quickest mode, led by r1. That isn't a switch.
- Contention leads to the chain if it's listed, and otherwise to the majority. Failure always leads to the majority.
- A quiet chain stays unless direct is listed.
- Once every replica answers a roll call, the majority gives way to direct if it's quiet and direct is listed, else to the chain if that's listed, and else stays. While only the majority is listed, no roll is called.

An `at` line replaces the list at once, without messages, at every replica, even one that's down or cut off. It isn't a fault, and switches under way carry on. When the leader of an unlisted mode next adds a request to its history, it handles the request as usual. Then it leads a switch to the next sturdier listed mode, with a cause like `operator: chain is no longer allowed`.

### Planning maintenance

List only the majority a while before the replica goes down, and list the others again when it's back. A new list starts no switch on an idle service, so make sure that a request comes in between. workloads/maintenance.txt does this:

    at 200 modes majority
    at 200 ops get stock

    at 300 crash r3
    at 600 restart r3
    at 600 modes direct chain majority

There the longest wait is 28 ms. Without the `modes` lines it's 79 ms, since a client has to time out before the service switches. `--compare` shows both.

### Taking the leader down

Move the lead first, with a `lead` line. workloads/leader_maintenance.txt does this for r1:

    at 200 modes majority
    at 200 ops get stock
    at 250 lead r2

    at 300 crash r1
    at 600 restart r1
    at 600 modes direct chain majority

Its report has:

    Switch 2 at 250 ms: majority -> majority, led by r2
      cause    operator: r2 was told to lead
      history  12 entries handed over
      cost     7 ms, 8 messages, 47 entries shipped, 1 request retried

The longest wait is 28 ms, against 110 ms without the `lead` line. A client learns of the new leader by a redirect, so one that sends nothing until the old leader is down may still wait for a timeout.

**Take care when you hand the lead back.** A replica that has just restarted doesn't know of the switches that it missed. A `lead` line for it does nothing if it still takes itself for the leader, and may otherwise lose to a switch that it missed. So let some requests reach it first, and check that the report has a switch led by it before you take the other replica down.

- The replica takes the latest epoch that it knows of, started or not, and tries for the next, in the same mode. If that mode is no longer listed, it tries for the next sturdier one that is.
- Telling it takes no message and no request, so it tries even if it's cut off or the service is idle.
- Nothing happens, then or later, if it's down, or is already serving that epoch as its leader.
- A line makes one attempt at most, which can fail or lose to a rival like any other. A second line can make another, and later switches may move the lead again.
- The line isn't a fault, and every run of `--compare` keeps it. No client may be called `lead`.

### Comparing them

`--compare` runs the workload under each of the four lists, with the same seed and without its own `modes` lines. If it has any, a fifth run, `as written`, keeps them. It prints only a table, which for workloads/day.txt is:

    modes                  acknowledged  switches  entries  messages  busiest  median wait  longest wait
    direct chain majority            86         4      797       540      198        11 ms         85 ms
    direct majority                  86         2      360       571      270        10 ms         26 ms
    chain majority                   86         2      475       458      186        13 ms         80 ms
    majority                         86         0        0       502      259        10 ms         13 ms

- `switches` counts those that finished.
- `entries` counts all that switches shipped, finished or not. It leaves out what a replica is sent to catch up within a mode, which favors a run that never switches.
- `messages` is the modes' and the switches' together.
- `busiest` is the most of those messages that any one replica sent.
- The waits are over all acknowledged requests, and are blank if there are none.

So on that day, staying in the majority has the shortest waits, and doing without direct sends the fewest messages.

A comparison exits with 0 if every run acknowledged every request, and otherwise with 1. It works with `--seed`, and is refused with `--requests`. The limit on requests is on each run. The runs go one at a time, so it takes about the memory of the largest, and the time of them all.

## More about switches in the report

A switch may take several attempts. Its time, leader and cause all belong to the one that started the new mode, and the time is that of the attempt's first freeze. A switch that says `never finished` shows the attempt that would have won over the others.

Such a switch starts from the new mode of the last listed switch that was over by the time shown for it, or in that very millisecond, and else from the run's first mode. If more than half of the replicas ever froze for its attempt, counting the leader, its history reads like `none agreed, since too few replies reached r2`. Otherwise it reads `none agreed, for lack of a majority`.

A switch's cost is the time from that freeze until its leader starts the new mode; its freezes, replies, starts and redirects; the entries of history that those carried; and the requests that had to be sent again in the new mode. Attempts that failed count in a switch's messages, entries and retries, but not in its milliseconds. Its cost then ends like `, over 2 attempts, the first at 41 ms`, giving the earliest freeze among them all.

A failed attempt is charged to the next switch in the order of epochs, which isn't always the next in time. So a replica that was cut off and missed a switch can add to that switch's cost long afterward, by trying to make the same switch itself. If any of a finished switch's attempts made its first freeze in a later millisecond than the one in which the leader started the new mode, the cost says so. It ends like `, over 2 attempts, the first at 41 ms, the last at 5079 ms`, giving the latest of their first freezes.

Switches are listed in the order in which histories were handed on. So two rivals that were under way at once may show their times out of order. A switch that never finished is listed last, however early it began.

## Limits, memory and time

A workload may have at most 10,000,000 requests divided by its number of replicas, rounded down and counting every repeat. That's 3,333,333 for three replicas. One with more is refused, at the line that takes it over.

The whole run is kept in memory. At the limit that takes about 2 GB with 3 or 99 replicas, and 4 GB with one. `--requests`, a switch late in the run or millions of clients can each make it two or three times as much, and so can 100,000 clients at once on 99 replicas. Keys of 200 bytes take more than twice the memory of short ones.

There are no checkpoints, so a switch costs more as the history grows, and leaves each replica with its own copy of it. An attempt that fails copies none. Where switches keep coming, twice the requests take about four times as long to simulate, or more. Lasting loss of 10% is already slow in that way. A large crowd under heavy stalls is slow to simulate too.

## What's proved

The proofs are about the nodes that the simulator runs, with 1 to 99 replicas and any number of clients. They hold however messages are lost, doubled or reordered, whenever timeouts fire, however the list of modes changes and whenever a replica is told to lead. They assume that a replica never lies, and keeps its state through a crash. The names in brackets say where the claims are.

These rules about requests and answers are proved:

- An acknowledged request has the same position and answer at every replica that has started a later epoch. No position is acknowledged for two requests (`Cluster`).
- No request is acknowledged twice, or is in a history twice (`Cluster`, `History`).
- A history's records and answers are those of a single copy that applies its requests once each, in order. That includes overflows (`History`).
- Only a request that a client made, with the operation that it gave, is acknowledged or put in a history. A client moves on to its next request only once this one is acknowledged (`Cluster`).
- A client that has given up never sends anything again, or has another request acknowledged (`Client`, `Cluster`). A request that it sent earlier may still take effect. When it gives up is only tested.
- A request is ordered after all those that were acknowledged, to any client, before it was first sent (`Cluster`).
- At every moment, the longest history of the latest epoch has every acknowledged request, with its position and answer (`Cluster.history`). It may also have requests that weren't acknowledged. A later switch may reorder or drop those, but never so as to change an acknowledged answer.
- A replica that applies the leader's entry gets the leader's position and answer (`History.replay`).

These rules about switches are proved:

- A replica that's asked to freeze an epoch does so for good. It never adds to that epoch's history or signs for a request in it again (`Replica.receive`, `Cluster`). What it signed earlier may still reach a client afterward.
- Every node starts in the quickest listed mode, led by r1 (`Cluster.new`).
- The replicas all have the same list of modes, and only the operator changes it. No attempt to switch to a mode begins while that mode isn't listed (`Cluster`).
- When the leader of an unlisted mode adds a client's request to its history, it freezes that mode and picks a sturdier one that's listed (`Replica.receive`). That it then asks the others to freeze is only tested.
- A replica that's told to lead freezes the latest epoch that it knows of, and asks every replica to, so that it can lead the next. It picks the same mode if that's listed, and else the next sturdier one that is. If it's already serving that epoch as its leader, it does nothing (`Replica.take_lead`). A replica that was down or cut off may not know of the latest switch, so it may do nothing, or lose to that switch.

These rules about costs and the limit are proved:

- Each recorded attempt that started its mode becomes a switch. A switch's leader, cause, time and end all come from one attempt (`Ledger.switches`).
- A switch's messages, entries and retries are those recorded for that attempt, and for the failed ones just before it in the order of epochs. The time of its last attempt is the latest at which one of them began (`Ledger.switches`). The order of the switches, the mode that a finished one left and the time of its first attempt are only tested.
- A switch that never finished starts from the new mode of the last switch above it that was over by its time, or else from the first mode (`Ledger.switches`). The reason that it gives for not finishing is only tested.
- A replica makes its reply to a freeze without copying its history (`Replica.frozen_reply`). That an outage is quick to simulate is only tested.
- No workload is run, alone or in a comparison, if the requests that were read from it are over the limit, counting repeats (`parse`, `simulator.run`). That limits the number of requests, and not memory or time.

The proofs don't show that any request is acknowledged, or that any switch finishes. They don't cover reading the workload, running the network and the clock, recording the attempts, or printing the report. Nor do they show that the program never panics, since an index or a count that went out of range would stop it.

## What's only tested

These rules are tried on generated workloads with faults, and most of them under changing lists of modes and with `lead` lines too:

- A client has every request acknowledged, however long it has waited, once the network settles with a majority in its reach and no loss. The run also ends.
- A client whose messages are being lost gives up at a request's 200th timeout.
- Each try at a request costs only a few messages for each replica, however many are doubled.
- A crowd's run sends only a few histories for each replica and attempt, however many messages are doubled.
- With every mode listed, the majority mode ends soon after every replica is back, even under a crowd, and doesn't give way to a quicker mode while one stays down.
- The workload's requests are the ones that the clients make, and the printed requests, answers, times, waits and final records are right. The answers and records are compared with a plain map's.
- A workload within the limit isn't refused for its size, and one over it is refused at the right line.
- A workload gives the same report whether its repeats use `times` or are written out.
- Each switch's cause, history and cost, and each mode's messages, are recorded and printed correctly. The counts are compared with what a twin of each node sends.
- A cost says `the last at` just when one of its attempts began after the switch was over.
- No switch is dated before the request named in its cause was sent, and no finished switch is listed after one that began only when it was already over.
- The replicas go by the list in the workload's setting, or in its latest `modes` line.
- With no faults and no rival, the replica that's told to lead is the leader within a round trip.
- Each row of a comparison agrees with the ordinary report for that run. `busiest` is compared with what the twins send.

What counts as quiet is compared with a slow model. Otherwise, which mode is chosen and when, that a replica that's down ignores a `lead` line, when a client gives up, the workload format, the simulated network and the exit codes are tested mostly by examples. Memory was only measured by hand.

## The code in src/

- The nodes' rules are in replica and client, and cluster joins the nodes. They're built on messages, epochs, modes, receipts, handover, history, backlog and monitor. policy chooses each mode, and copies and trips let a replica ignore a doubled message.
- The proof is in single_copy (what the right answers are), conduct (what a replica may do), worlds (why a handover is safe), agreement (why each step keeps that so), origins (where requests come from) and precedence (why they stay in order).
- The command is in main, with workload, simulator, network, ledger, report and comparison.
- A module's own tests are beside it. runs/ tests whole simulations and commands/ tests the command's output, each with a file for each subject. helpers/ has the generators, observers and slow models that they share.

To check it all, run `stet prove --thorough` and then `stet test --thorough --scripts`.
