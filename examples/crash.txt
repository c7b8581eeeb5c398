# cy's computer dies and is replaced. Later bob's sleeps through an edit and ann's departure.
hosts ann bob cy
0 ann write March: Ann
100 cy sleep
110 dee change +dee -cy
1000 bob sleep
1010 dee write March: Dee
1010 eve change +eve +fay -ann
3000 bob wake
3000 bob read
