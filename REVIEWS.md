# Reviews

## 2027-01-09, after handovers (d519233)

I found no wrong answer, lost data or panic. I found two cases of slowness, the first of them serious.

### Tried
- 200,000 random scenarios of takes, handovers, frees, edits and changes, with naps and crashes in the
  middle of requests, at 0 to 100% loss. Apart from the audit, a checker of my own found a
  one-at-a-time order for each run's slot and for its text. Where nobody crashed, it also checked the
  final hosts, that nothing was stuck, and that everyone who was told switched off.
- 12,000 `soak` runs with extreme `--loss`, `--late` and `--repeats`.
- Odd input: CRLF, a byte order mark, emoji, Persian, text that looks like output, broken handovers,
  the largest times and seeds, and the program's output as its input.
- README.md's sizes, except 850 departures and 100 simultaneous changes. Also 20,000 edits, 5,000
  handovers of one slot, 260 rivals for one slot, and a 1 MB roster.

### Bugs
**1. An outage during which many members make a request takes minutes to simulate.** Two of three
hosts are off for a day, and 200 members each sign up for one week meanwhile:

    { echo 'hosts ann bob cy'; echo '0 ann sleep'; echo '0 bob sleep'
      for n in $(seq 200); do echo "$((n * 60000)) m$n take week-$n"; done
      echo '86400000 ann wake'; } | tmp/main run

- Right: the takes wait and then finish, in seconds at most. Without the sleeps, the same sign-ups take
  0.1 s and 22,007 messages. Outages are what the program is for, and README.md, whose sizes NOTES.md
  calls enough, gives a quarter of a second for 260 sign-ups and no limit on members or outages.
- Seen: the right answers, after **6.4 minutes** and 338 million messages, with nothing printed until
  the end. 50 members take 2 s, and 100 take 21 s. With 260, I stopped it after 9.5 minutes. Thirty
  members who each wait to read, and sleep every night of a two-week outage, take 10 s.

**2. Thirty simultaneous changes can take far longer than README.md says** (minor).

    { echo "hosts $(seq -f h%g -s ' ' 30)"
      for n in $(seq 30); do echo "0 n$n change +n$n -h$n"; done; } | tmp/main run

- Right: "30 changes at the same moment take under a second". That does hold for 30 additions to three
  founders, with the default options.
- Seen: 5 s, or 22 s with `--late 100`.

### Known gaps, for the owner to decide
README.md or NOTES.md names each of these, so none is a bug, but each could hurt a member. A `/` stands
for a new line. Run them with `--loss 0 --late 0 --repeats 0`.

1. **Two retirements at once can make the roster unreadable, with three of four computers running.**
   `hosts ann bob cy dee / 0 dee sleep / 1000 ann change -ann / 1000 bob change -bob`. Both are stuck,
   and so is the visitor, until dee wakes. If dee has crashed, that's for good. One after the other,
   the second would be refused.
2. **So can a newcomer who crashes just after answering.**
   `hosts ann / 0 ann change +dee -ann / 30 dee sleep`. ann is still running and has the roster, but
   nobody can read it.
3. **A late free takes away a later sign-up, and its holder isn't told.**
   `hosts ann bob cy / 0 uma free May dee / 20 uma sleep / 5000 dee take May / 100000 uma wake /
   110000 fay take May`. dee and fay are both told `has taken May`, and fay has it. Nobody asked to free
   May after dee took it.
4. **A member can be told `has taken` when somebody else has the slot.**
   `hosts ann bob cy / 1000 dee take May / 1046 dee sleep / 5000 ann free May dee / 6000 eve take May /
   9000 dee wake`. dee is told so three seconds after eve was, and eve has it.
5. **A crashed handover blocks later ones** (the open question in NOTES.md).
   `hosts ann bob cy / 0 dee take May / 1000 eve take May from dee / 1030 eve sleep /
   5000 fay take May from dee / 6000 ann free May eve`. fay and ann are both refused. The only way on is
   to leave May vacant for a while, which is what handovers were meant to avoid.
6. **A crashed proposer blocks another retirement.**
   `hosts ann bob / 0 uma change -ann / 15 uma sleep / 1000 vic change -bob`. vic is told that no host
   would be left, though ann remains one.
7. **A request that's never carried out can still end with exit code 0.**
   `hosts ann bob cy / 0 ann sleep / 1 ann write hi` prints `never begins: write hi`, and exits with 0.

## 2027-01-09, a second look (b16b50a)

I looked where the review above didn't, and didn't repeat its cases. I found no wrong answer, lost data
or panic. I found one more case of slowness, which also uses a great deal of memory. The numbers go on
from those above, and "calm" means `--loss 0 --late 0 --repeats 0`.

### Tried
- 115,000 random scenarios, mostly of changes, with naps and crashes, at 0 to 100% loss. A checker of my
  own read what was printed: each graph's labels, hosts, arrows and branches, both five-second waits,
  the farewells, the exit code, that no request vanishes, and that `--brief` agrees.
- 10,000 scenarios with no handover print just what they did before the ticket (3946868). For 1,000
  seeds, `churn | run` has as many requests and departures as `soak` counts.
- Files and options: links, a pipe, a folder, an empty file, UTF-16, bare CRs, the same scenario twice,
  odd file names, a full disk, and bad or repeated options.
- README.md's ways past a crashed take, handover and proposer. They work.
- README.md's two largest sizes. With the default options, `churn --bursts 570` takes 23 s and 1.8 GB,
  and 100 simultaneous additions take 85 s, much as it says. Also its other sizes on calm and lossy
  networks, 300 departures among up to 11 hosts (16 s), and 300 crashed hosts replaced in turn.
- Reads that sleep through many handovers of one slot. 260 of each, all by different members, take 25 s,
  and 520 take 7 minutes. I don't count that as a bug, since it needs hundreds of such sleepers at once.

### Bugs
**3. On a calm network, a run of README.md's size can take minutes and over 13 GB.** ann and bob stay,
and each week a newcomer takes over as the third host:

    { echo 'hosts h0 ann bob'
      for n in $(seq 850); do echo "$((n * 604800000)) h$n change +h$n -h$((n - 1))"; done
    } | tmp/main run --loss 0 --late 0 --repeats 0

- Right: "300 departures take about 4 seconds to simulate, and 850 take 30 seconds and 1.7 GB". NOTES.md
  calls those sizes enough, and these are the options of README.md's first example. With the default
  options, the same scenario takes 5 s and 0.8 GB.
- Seen: after **4 minutes** it had **13.7 GB** and had printed nothing, so I stopped it. Watch its memory
  if you try it. With 300 in place of 850, it ends with the right hosts after 25 s and 1.4 GB (2.7 GB
  with `--brief`), against 0.7 s and 0.1 GB with the default options. Five years of weekly sign-ups with
  such a replacement each week take 19 s and 1 GB, where README.md says "a second".

### More known gaps, for the owner to decide
README.md or NOTES.md allows each of these too. Run them calm. A `/` stands for a new line.

8. **A retirement goes ahead on answers that are a week old, and the roster becomes unreadable.**
   `hosts ann bob cy / 0 uma change -ann / 25 uma sleep / 5000 cy sleep / 10000 bob write hi /
   604800000 uma wake`. bob's edit is saved without cy. Then uma wakes, and both uma and the visitor are
   stuck until cy does, though ann and bob are running. Asked for afresh, the change would be refused.
   Unlike gap 2, this doesn't need a well-timed crash: cy may fail at any time while uma sleeps.
9. **A week-old edit replaces all the edits that were saved since.**
   `hosts ann bob cy / 0 zoe write old / 1 zoe sleep / 1000 ann write new / 2000 ann write newer /
   604800000 zoe wake`. The roster ends as `"old" (version 3, by zoe)`, and neither member is warned.
10. **Two members who sign up at once may both be turned away, each in the other's name.**
    `hosts ann bob cy / 0 dee take May / 0 eve take May`, with `--seed 10`, or about one seed in ten.
    Each may think that the other has May, but it's vacant.
11. **A handover can't get past the giver's own crashed take.**
    `hosts ann bob cy / 0 dee take May / 30 dee sleep / 1000 eve take May from dee`. eve is told that
    dee is also signing up, though the ticket says that a handover does the work of `free May dee` and
    `take May`, and that dee's computer may be asleep. It takes those two requests, as it did before.

## 2027-01-09, what became of these

Bugs 1 and 3 and gap 7 are fixed, and README.md now gives true figures for bug 2. The owner decided that
the other gaps stay as limits. Gap 5 is no longer an open question in NOTES.md, but a rule.
