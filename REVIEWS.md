# Reviews

## 2027-01-09, of 00f3bb7

### What was tried
- 20,000 random workloads, with 1 to 16 replicas, up to 25 clients, every kind of fault, and `modes` and `lead` lines, on a network that settles. A separate model checked the printed answers, order, records, switch dates and listed modes, that `times` reports as it does when written out, and a row of `--compare`. None failed.
- Odd text (a byte order mark, CR LF, tabs, other scripts, clients named like other words of the format), numbers at their edges, bad options and files, a full disk, and the README's samples.
- Large runs: the limit with 3 replicas, crowds of up to 100,000 clients, long outages, and lasting loss, stalls and doubling.

No acknowledged request was lost, moved, applied twice or given a wrong answer.

### Bugs, worst first

**1. A restart in a crowd, with some messages doubled, takes many times the memory that README.md gives.**

    { echo 'at 0 duplicate 10%'; echo 'at 0 crash r3'; echo 'at 900 restart r3'
      seq -f 'at 0 c%g add x 1 times 100' 5000; } | tmp/main

Right: it finishes in about a gigabyte. This is 500,000 requests, 15% of the limit, with three switches. README.md gives about 2 GB at the limit, and two or three times that with a late switch. Doubling a tenth of the messages shouldn't multiply a switch's cost by hundreds.

Seen: it passed 16 GB after 12 s, and I stopped it there. With `duplicate 0%` it takes 0.5 GB and 3 s. Smaller crowds finish, and show the same in switch 2's cost:

| Clients | Memory at 0% | At 10% | Entries shipped at 0% | At 10% |
|-|-|-|-|-|
| 1,000 | 0.1 GB | 1.0 GB | 73,201 | 8,100,325 |
| 3,000 | 0.3 GB | 8.8 GB | 219,288 | 97,637,623 |

1,000 clients with `times 3000` and the restart at 30000 passed 16 GB too, against 3.7 GB at 0%. Watch the memory when you try these.

**2. A client gives up with a majority in reach and nothing being lost.** It took a large cluster, long delays and carefully timed requests to show this.

    { echo 'replicas 99'; echo 'delay 17500 35000'
      seq -f 'at 0 crash r%g' 2 50; echo 'at 0 ann put x 1'
      for m in 140 460; do
        echo "at ${m}000000 a$m get x"; echo "at ${m}000000 b$m get x"
        for q in $(seq $((m+110)) 7 $((m+159))); do echo "at ${q}000000 q$q get x"; done
      done; } | tmp/main --requests

Right: `21 of 21 requests acknowledged` and exit 0, by rule 5 in NOTES.md. The only faults are at 0 ms, and 50 of the 99 replicas stay in reach.

Seen: `20 of 21` and exit 1, with each of seeds 1 to 5. ann#1 is never acknowledged. The service goes direct, chain, direct, chain, direct, acknowledging nothing, and reaches the majority only at 802,563,096 ms. With no other clients, and `delay 35000 35000`, she's answered at 183,505,009 ms.

**3. A client that has given up can come back, and send its remaining requests.**

    seed 296
    at 0 lose 60%
    at 0 ann add x 1 times 5
    at 999000000 lead r2

Right: ann#3 to ann#5 are never sent, and it exits with 1. NOTES.md says that a client that gives up "doesn't send its remaining requests", and that under loss a `lead` line doesn't put that off. Without the last line, she gives up on ann#2 long before then, and the run ends with `1 of 5` and x = 2.

Seen: ann#2 is acknowledged at 999,000,017 ms, and she sends the other three. It ends with `5 of 5`, x = 5 and exit 0.

**4. The head of the chain passes on both copies of a doubled request.** This is small, and it may be the note that should change.

    modes chain majority
    at 0 duplicate 100%
    at 0 ann put x 1

Right: 4 messages in the chain, as without the doubling. NOTES.md says that a replica in the chain doesn't pass on "a second copy of a message that the network doubled", and that a doubled message is counted once.

Seen: 7 messages.

### For the owner to decide
These may be deliberate, and could still hurt a user.

- **Handing the lead back after maintenance can do nothing, with no warning.** A restarted replica doesn't know of the switches that it missed until a request reaches it. With `modes majority`, `at 0 ann get x`, `at 100 crash r2`, `at 150 lead r3`, `at 200 restart r2`, `at 250 lead r2`, `at 300 crash r3` and `at 400 ann get x`, r2 never leads, and ann waits 111 ms. The only sign is `over 2 attempts` on r3's switch. A restarted r1 that still takes itself for the leader leaves no sign at all. NOTES.md allows both, but README.md's recipe doesn't warn of them.
- **A wait leaves out the time in the client's own queue.** `at 0 ann add x 1 times 1000` reports a longest wait of 10 ms, though the last answer comes about 8 s after its line's time. So `--compare` doesn't show a mode falling behind its load. README.md doesn't say when a wait begins.
- **Lasting loss is slow well short of the 30% that NOTES.md names.** One client with `lose 10%` took 4 s for 100,000 requests, and 49 s for 400,000, which is an eighth of the limit.
- **The limit doesn't count the length of keys.** At the limit, a key of 200 bytes took 4.9 GB, against 2.2 GB for a key of one.
- **Every unfinished switch is put down to `lack of a majority`.** `at 0 lead r2` with `at 1 crash r2` says so, though both other replicas replied. It was the leader that was missing.
- **`#` starts a comment even inside a word.** `at 5 ann get item#2 times 3` reads `item`, once, without complaint.
