# Reviews

Each review describes the commit that it names. Bugs 1 to 5 have since been fixed, and README.md now allows for the memory of bug 6.

## 2027-01-09, of 00f3bb7

### What was tried
- 20,000 random workloads, with 1 to 16 replicas, up to 25 clients, every kind of fault, and `modes` and `lead` lines, on a network that settles. A separate model checked the printed answers, order, records, switch dates and listed modes, that `times` reports as it does when written out, and a row of `--compare`. None failed.
- Odd text (a byte order mark, CR LF, tabs, other scripts, clients named like other words of the format), numbers at their edges, bad options and files, a full disk, and the README's samples.
- Large runs: the limit with 3 replicas, crowds of up to 100,000 clients, long outages, and lasting loss, stalls and doubling.

No acknowledged request was lost, moved, applied twice or given a wrong answer.

### Bugs, worst first

**1. A restart in a crowd, with some messages doubled, takes many times the memory that README.md gives.**

    { echo 'at 0 duplicate 10%'; echo 'at 0 crash r3'; echo 'at 900 restart r3'
      seq -f 'at 0 c%g add x 1 times 100' 5000; } | tmp/main

Right: it finishes in about a gigabyte. This is 500,000 requests, 15% of the limit, with three switches. README.md gives about 2 GB at the limit, and two or three times that with a late switch. Doubling a tenth of the messages shouldn't multiply a switch's cost by hundreds.

Seen: it passed 16 GB after 12 s, and I stopped it there. With `duplicate 0%` it takes 0.5 GB and 3 s. Smaller crowds finish, and show the same in switch 2's cost:

| Clients | Memory at 0% | At 10% | Entries shipped at 0% | At 10% |
|-|-|-|-|-|
| 1,000 | 0.1 GB | 1.0 GB | 73,201 | 8,100,325 |
| 3,000 | 0.3 GB | 8.8 GB | 219,288 | 97,637,623 |

1,000 clients with `times 3000` and the restart at 30000 passed 16 GB too, against 3.7 GB at 0%. Watch the memory when you try these.

**2. A client gives up with a majority in reach and nothing being lost.** It took a large cluster, long delays and carefully timed requests to show this.

    { echo 'replicas 99'; echo 'delay 17500 35000'
      seq -f 'at 0 crash r%g' 2 50; echo 'at 0 ann put x 1'
      for m in 140 460; do
        echo "at ${m}000000 a$m get x"; echo "at ${m}000000 b$m get x"
        for q in $(seq $((m+110)) 7 $((m+159))); do echo "at ${q}000000 q$q get x"; done
      done; } | tmp/main --requests

Right: `21 of 21 requests acknowledged` and exit 0, by rule 5 in NOTES.md. The only faults are at 0 ms, and 50 of the 99 replicas stay in reach.

Seen: `20 of 21` and exit 1, with each of seeds 1 to 5. ann#1 is never acknowledged. The service goes direct, chain, direct, chain, direct, acknowledging nothing, and reaches the majority only at 802,563,096 ms. With no other clients, and `delay 35000 35000`, she's answered at 183,505,009 ms.

**3. A client that has given up can come back, and send its remaining requests.**

    seed 296
    at 0 lose 60%
    at 0 ann add x 1 times 5
    at 999000000 lead r2

Right: ann#3 to ann#5 are never sent, and it exits with 1. NOTES.md says that a client that gives up "doesn't send its remaining requests", and that under loss a `lead` line doesn't put that off. Without the last line, she gives up on ann#2 long before then, and the run ends with `1 of 5` and x = 2.

Seen: ann#2 is acknowledged at 999,000,017 ms, and she sends the other three. It ends with `5 of 5`, x = 5 and exit 0.

**4. The head of the chain passes on both copies of a doubled request.** This is small, and it may be the note that should change.

    modes chain majority
    at 0 duplicate 100%
    at 0 ann put x 1

Right: 4 messages in the chain, as without the doubling. NOTES.md says that a replica in the chain doesn't pass on "a second copy of a message that the network doubled", and that a doubled message is counted once.

Seen: 7 messages.

### For the owner to decide
These may be deliberate, and could still hurt a user.

- **Handing the lead back after maintenance can do nothing, with no warning.** A restarted replica doesn't know of the switches that it missed until a request reaches it. With `modes majority`, `at 0 ann get x`, `at 100 crash r2`, `at 150 lead r3`, `at 200 restart r2`, `at 250 lead r2`, `at 300 crash r3` and `at 400 ann get x`, r2 never leads, and ann waits 111 ms. The only sign is `over 2 attempts` on r3's switch. A restarted r1 that still takes itself for the leader leaves no sign at all. NOTES.md allows both, but README.md's recipe doesn't warn of them.
- **A wait leaves out the time in the client's own queue.** `at 0 ann add x 1 times 1000` reports a longest wait of 10 ms, though the last answer comes about 8 s after its line's time. So `--compare` doesn't show a mode falling behind its load. README.md doesn't say when a wait begins.
- **Lasting loss is slow well short of the 30% that NOTES.md names.** One client with `lose 10%` took 4 s for 100,000 requests, and 49 s for 400,000, which is an eighth of the limit.
- **The limit doesn't count the length of keys.** At the limit, a key of 200 bytes took 4.9 GB, against 2.2 GB for a key of one.
- **Every unfinished switch is put down to `lack of a majority`.** `at 0 lead r2` with `at 1 crash r2` says so, though both other replicas replied. It was the leader that was missing.
- **`#` starts a comment even inside a word.** `at 5 ann get item#2 times 3` reads `item`, once, without complaint.

## 2027-01-09, a second review, of 5bb2533

The code is the same as in the review above, so its four bugs are still open.

### What was tried
- 100,000 random workloads, with 1 to 99 replicas, up to 40 clients and delays up to 60,000 ms. About 40% had faults that needn't ever end. A separate model checked the printed operations and order, the answers up to the first unacknowledged position, and the records of complete runs. It also checked that a run with no faults has no `failure` and no unfinished switch, that a lone client never meets contention, and that crashing a minority leaves no request unacknowledged. None failed.
- 1,600 random crowds of up to 50,000 clients, arriving after a long history, with crashes, partitions, loss and stalls but no doubling. All were acknowledged in full, each within 1 GB.
- The limit with 1 and 99 replicas and under `--compare`, 500,000 different keys, crowds of 200,000 under stalls, and outages during which clients keep arriving.
- Lone CRs and invisible characters, the report piped back in, a pipe or a folder as the workload, and closed input and output.

No acknowledged request was lost, moved, applied twice or given a wrong answer.

### Bugs, worst first

**5. An outage takes minutes to simulate if clients keep arriving during it.** Here the majority is down for an hour, and one new client comes each second.

    { echo 'at 0 ann add x 1 times 1000000'
      echo 'at 10000000 crash r2'; echo 'at 10000000 crash r3'; echo 'at 13600000 restart r2'
      for s in $(seq 10000 13599); do echo "at ${s}000 c$s get x"; done; } | tmp/main

Right: it finishes in seconds. It's 30% of the limit, and takes 1.7 s without the three fault lines. README.md and NOTES.md warn of slowness where switches keep coming and shipping histories. But this run has one switch, which ships the history three times, and the outage adds only about 1.7 million messages to 6 million.

Seen: the right report, after 371 s. The switch is `over 12645 attempts`. A one-minute outage of the same kind takes 8 s. With a tenth of the history, a ten-minute one takes 3 s.

**6. A crowd on a large cluster takes four times the memory that README.md gives, with no faults at all.** It may be README.md that should change.

    { echo 'replicas 99'; seq -f 'at 0 c%g add x 1' 101010; } | tmp/main

Right: about 2 GB, which is README.md's figure for the limit with 99 replicas. It allows two or three times that for `--requests`, a late switch or millions of clients, and this has none of those.

Seen: 8.6 GB and 54 s, with one switch at the very start. With `delay 3 3` there's no switch, and it takes 6.4 GB. The same requests from one client take 1.7 GB and 6 s.

### For the owner to decide
These may be deliberate, and could still hurt a user.

- **After a long outage, the service can stay stuck long after every replica is back.** With `at 0 crash r2`, `at 0 crash r3`, `at 0 ann get x`, and both restarted at 3600000, ann is answered at 4,852,813 ms. That's 21 minutes on a healthy network. It follows from the timeouts in NOTES.md, and the report gives no sign of it but her wait.
- **Light loss can make a client give up when the majority is bare.** NOTES.md speaks only of "heavy loss, such as 60%". With `replicas 99`, r51 to r99 crashed, `lose 5%` and one `put`, no switch finished and she gave up in 15 of seeds 1 to 20. With 10 of 21 down and `lose 15%`, she gave up in 6.
- **`--compare` doesn't show what it costs a replica to catch up.** Take `at 0 crash r3`, `at 0 ann add x 1 times 100000`, `at 2000000 restart r3` and `at 2000001 ann get x`. The `majority` row has 0 entries against 500,008 in the others, though r3 is sent the whole history there too. That's how the ticket defined `entries`, but it favours staying put.
- **A lone CR doesn't end a comment.** `tr '\n' '\r' < workloads/day.txt | tmp/main` reports `0 of 0 requests acknowledged`, and exits with 0.
- **A no-break or zero-width space is part of a key.** After `at 0 ann put x 1`, a `get x` with one pasted after it answers `missing`, and `--requests` shows what looks like `get x`.
