# Invented copy C of a table of the moon's mean elongation, by days
1  12;11,27
2  24;22,53
3  36;34,20
4  ?  # stain
5  60;57,13
6  73;08,40
7  85;20,07
8  97;31,43
9  109;43,00
10 121;54,27
11 134;06,54
12 146;18,20
20 243;49,54
30 5;44,21
