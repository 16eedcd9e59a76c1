# Invented copy A of a table of the moon's mean elongation, by days
1  12;11,27
2  24;22,53
3  36;34,20
4  48;15,47
5  60;57,13
6  73;08,40
7  85;20,?
8  97;31,34
9  109;43,00
10 121;54,27
11 134;05,54
12 146;17,20
20 243;48,54
30 5;43,21
60 11;26,41
