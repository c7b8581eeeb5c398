# The only two hosts both try to leave at once. They can't both go, until somebody takes over.
hosts ann bob
0 ann write March: Ann
100 ann change -ann
100 bob change -bob
1000 cy change +cy -ann -bob
