# Reviews

## 2027-01-09, after handovers (d519233)

I found no wrong answer, lost data or panic. I found two cases of slowness, the first of them serious.

### Tried
- 200,000 random scenarios of takes, handovers, frees, edits and changes, with naps and crashes in the
  middle of requests, at 0 to 100% loss. Apart from the audit, a checker of my own found a
  one-at-a-time order for each run's slot and for its text. Where nobody crashed, it also checked the
  final hosts, that nothing was stuck, and that everyone who was told switched off.
- 12,000 `soak` runs with extreme `--loss`, `--late` and `--repeats`.
- Odd input: CRLF, a byte order mark, emoji, Persian, text that looks like output, broken handovers,
  the largest times and seeds, and the program's output as its input.
- README.md's sizes, except 850 departures and 100 simultaneous changes. Also 20,000 edits, 5,000
  handovers of one slot, 260 rivals for one slot, and a 1 MB roster.

### Bugs
**1. An outage during which many members make a request takes minutes to simulate.** Two of three
hosts are off for a day, and 200 members each sign up for one week meanwhile:

    { echo 'hosts ann bob cy'; echo '0 ann sleep'; echo '0 bob sleep'
      for n in $(seq 200); do echo "$((n * 60000)) m$n take week-$n"; done
      echo '86400000 ann wake'; } | tmp/main run

- Right: the takes wait and then finish, in seconds at most. Without the sleeps, the same sign-ups take
  0.1 s and 22,007 messages. Outages are what the program is for, and README.md, whose sizes NOTES.md
  calls enough, gives a quarter of a second for 260 sign-ups and no limit on members or outages.
- Seen: the right answers, after **6.4 minutes** and 338 million messages, with nothing printed until
  the end. 50 members take 2 s, and 100 take 21 s. With 260, I stopped it after 9.5 minutes. Thirty
  members who each wait to read, and sleep every night of a two-week outage, take 10 s.

**2. Thirty simultaneous changes can take far longer than README.md says** (minor).

    { echo "hosts $(seq -f h%g -s ' ' 30)"
      for n in $(seq 30); do echo "0 n$n change +n$n -h$n"; done; } | tmp/main run

- Right: "30 changes at the same moment take under a second". That does hold for 30 additions to three
  founders, with the default options.
- Seen: 5 s, or 22 s with `--late 100`.

### Known gaps, for the owner to decide
README.md or NOTES.md names each of these, so none is a bug, but each could hurt a member. A `/` stands
for a new line. Run them with `--loss 0 --late 0 --repeats 0`.

1. **Two retirements at once can make the roster unreadable, with three of four computers running.**
   `hosts ann bob cy dee / 0 dee sleep / 1000 ann change -ann / 1000 bob change -bob`. Both are stuck,
   and so is the visitor, until dee wakes. If dee has crashed, that's for good. One after the other,
   the second would be refused.
2. **So can a newcomer who crashes just after answering.**
   `hosts ann / 0 ann change +dee -ann / 30 dee sleep`. ann is still running and has the roster, but
   nobody can read it.
3. **A late free takes away a later sign-up, and its holder isn't told.**
   `hosts ann bob cy / 0 uma free May dee / 20 uma sleep / 5000 dee take May / 100000 uma wake /
   110000 fay take May`. dee and fay are both told `has taken May`, and fay has it. Nobody asked to free
   May after dee took it.
4. **A member can be told `has taken` when somebody else has the slot.**
   `hosts ann bob cy / 1000 dee take May / 1046 dee sleep / 5000 ann free May dee / 6000 eve take May /
   9000 dee wake`. dee is told so three seconds after eve was, and eve has it.
5. **A crashed handover blocks later ones** (the open question in NOTES.md).
   `hosts ann bob cy / 0 dee take May / 1000 eve take May from dee / 1030 eve sleep /
   5000 fay take May from dee / 6000 ann free May eve`. fay and ann are both refused. The only way on is
   to leave May vacant for a while, which is what handovers were meant to avoid.
6. **A crashed proposer blocks another retirement.**
   `hosts ann bob / 0 uma change -ann / 15 uma sleep / 1000 vic change -bob`. vic is told that no host
   would be left, though ann remains one.
7. **A request that's never carried out can still end with exit code 0.**
   `hosts ann bob cy / 0 ann sleep / 1 ann write hi` prints `never begins: write hi`, and exits with 0.
