hosts ann bob cy
0 uma change -bob
8 vic write vic reviews in week 41
14 wes write wes reviews in week 51
24 vic write vic reviews in week 42
26 vic take May from vic
28 bob take April
37 cy take March
38 cy write cy reviews in week 20
42 vic write vic reviews in week 7
49 bob take March
49 cy free May cy
1069 wes write wes reviews in week 20
1071 wes take April
1072 vic sleep
1076 vic change +dee
1088 uma free March uma
1090 vic take April
1090 uma free March cy
1114 wes take May from vic
1114 uma take May from vic
1432 vic wake
