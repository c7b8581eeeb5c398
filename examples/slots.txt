# dee replaces ann while bob sleeps. Then May passes from eve to fay, and is freed.
hosts ann bob cy
0 ann write Reviews for 2027
1000 bob sleep
2000 dee change +dee -ann
4000 bob wake
6000 eve take May
8000 fay take May
10000 fay take May from eve
12000 eve read
14000 cy free May fay
