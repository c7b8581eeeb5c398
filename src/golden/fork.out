Founded as C0 [ann bob cy]

     0 ms  dee        begins: change +dee -ann
     0 ms  eve        begins: change +eve -bob
    40 ms  cy         begins: write March: Ann, April: Dee
   155 ms  dee        has completed +dee -ann
                        C0 [ann bob cy] ─┬─> C1 +eve -bob
                                         └─> C2 +dee -ann
                        C1 [ann cy eve] ───> C3 +dee -ann
                        C2 [bob cy dee] ───> C3 +eve -bob
                        C3 [cy dee eve] finished here
   157 ms  eve        has completed +eve -bob
                        C0 [ann bob cy] ─┬─> C1 +eve -bob
                                         └─> C2 +dee -ann
                        C1 [ann cy eve] ───> C3 +dee -ann
                        C2 [bob cy dee] ───> C3 +eve -bob
                        C3 [cy dee eve] finished here
   161 ms  bob        is told that it may switch off
   161 ms  bob        switches off
   163 ms  ann        is told that it may switch off
   163 ms  ann        switches off
   171 ms  cy         has saved "March: Ann, April: Dee" (version 1, by cy)
                        C0 [ann bob cy] ─┬─> C1 +eve -bob
                                         └─> C2 +dee -ann
                        C1 [ann cy eve] ───> C3 +dee -ann
                        C2 [bob cy dee] ───> C3 +eve -bob
                        C3 [cy dee eve] finished here
   200 ms  (visitor)  begins: read
   280 ms  (visitor)  has read "March: Ann, April: Dee" (version 1, by cy)
                        C0 [ann bob cy] ···> C3 shortcut, as it learned of later changes
                        C3 [cy dee eve] finished here

Final hosts   C3 [cy dee eve]
Final roster  "March: Ann, April: Dee" (version 1, by cy)
Messages      254 sent, 0 lost

ok      no saved edit was lost, and no read was stale
ok      every completed change is in the membership, and no refused one
ok      no host was told to switch off before its removal and the roster's move
ok      the roster always had a host
ok      no request was stuck while a majority was awake
ok      no slot had two holders, no take or free was lost, and no refused one counted
ok      every refused take or free had grounds
