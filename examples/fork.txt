# Two volunteers each take over from a founder at the same moment, while cy edits the roster.
hosts ann bob cy
0 dee change +dee -ann
0 eve change +eve -bob
40 cy write March: Ann, April: Dee
