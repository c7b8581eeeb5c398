Founded as C0 [ann bob cy]

     0 ms  ann        begins: write Reviews
    28 ms  ann        has saved "Reviews" (version 1, by ann)
                        C0 [ann bob cy] finished here
  1000 ms  dee        begins: change +dee -ann
  1089 ms  dee        has completed +dee -ann
                        C0 [ann bob cy] ───> C1 +dee -ann
                        C1 [bob cy dee] finished here
  1099 ms  ann        is told that it may switch off
  1099 ms  ann        switches off
  2000 ms  eve        begins: change +eve -bob
  2121 ms  eve        has completed +eve -bob
                        C0 [ann bob cy] ───> C1 +dee -ann
                        C1 [bob cy dee] ───> C2 +eve -bob
                        C2 [cy dee eve] finished here
  2130 ms  bob        is told that it may switch off
  2130 ms  bob        switches off
  3000 ms  uma        begins: take May
  3102 ms  uma        has taken May
                        C0 [ann bob cy] ···> C2 shortcut, as no majority answered in time
                        C2 [cy dee eve] finished here
  4000 ms  dee        falls asleep
  4000 ms  eve        falls asleep
  5000 ms  vic        begins: read
  5150 ms  (visitor)  begins: read
  5300 ms  vic        is stuck
                        C0 [ann bob cy] ···> C2 shortcut, as no majority answered in time
                        C2 [cy dee eve] waiting for a majority
  5300 ms  (visitor)  is stuck
                        C0 [ann bob cy] ···> C2 shortcut, as it learned of later changes
                        C2 [cy dee eve] waiting for a majority

The roster can't be read until more hosts wake up.
Messages      171 sent, 0 lost

ok      no saved edit was lost, and no read was stale
ok      every completed change is in the membership, and no refused one
ok      no host was told to switch off before its removal and the roster's move
ok      the roster always had a host
ok      no request was stuck while a majority was awake
ok      no slot had two holders, no take or free was lost, and no refused one counted
ok      every refused take or free had grounds
