Founded as C0 [ann bob cy]

     0 ms  ann        begins: write Reviews
     0 ms  dee        begins: change +dee -ann
     0 ms  eve        begins: change +eve -bob
    27 ms  ann        has saved "Reviews" (version 1, by ann)
                        C0 [ann bob cy] finished here
    98 ms  eve        has completed +eve -bob
                        C0 [ann bob cy] ───> C1 +eve -bob
                        C1 [ann cy eve] finished here
   105 ms  bob        is told that it may switch off
   105 ms  bob        switches off
   222 ms  dee        has completed +dee -ann
                        C0 [ann bob cy] ───> C1 +eve -bob
                        C1 [ann cy eve] ───> C2 +dee -ann
                        C2 [cy dee eve] finished here
   224 ms  ann        is told that it may switch off
   224 ms  ann        switches off
  3000 ms  uma        begins: take May
  3090 ms  uma        has taken May
                        C0 [ann bob cy] ···> C2 shortcut, as no majority answered in time
                        C2 [cy dee eve] finished here
  4000 ms  vic        begins: take May from uma
  4001 ms  vic        falls asleep
  4050 ms  (visitor)  begins: read
  4306 ms  (visitor)  has read "Reviews" (version 1, by ann); May: uma
                        C0 [ann bob cy] ···> C2 shortcut, as it learned of later changes
                        C2 [cy dee eve] finished here
  4350 ms  vic        is stuck
                        C0 [ann bob cy] waiting for vic to wake up

Final hosts   C2 [cy dee eve]
Final roster  "Reviews" (version 1, by ann); May: uma
Messages      191 sent, 12 lost

ok      no saved edit was lost, and no read was stale
ok      every completed change is in the membership, and no refused one
ok      no host was told to switch off before its removal and the roster's move
ok      the roster always had a host
ok      no request was stuck while a majority was awake
ok      no slot had two holders, no take or free was lost, and no refused one counted
ok      every refused take or free had grounds
