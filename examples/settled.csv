date,deaths,culls,feed_kg,weights_g,shipped,shipped_kg
2027-03-01,32,3,480,,,
2027-03-02,28,6,490,,,
2027-03-03,37,4,510,,,
2027-03-04,29,1,520,,,
2027-03-05,27,1,540,,,
2027-03-06,37,5,550,,,
2027-03-07,34,7,570,190 185 173 183 190 161 183 216 203 188 184 195,,
2027-03-08,8,3,1160,,,
2027-03-09,10,6,1190,,,
2027-03-10,17,7,1220,,,
2027-03-11,11,1,1250,,,
2027-03-12,15,3,1280,,,
2027-03-13,16,4,1310,,,
2027-03-14,14,2,1340,486 503 535 511 497 439 448 538 409 440 493 438,,
2027-03-15,12,4,2210,,,
2027-03-16,15,3,2260,,,
2027-03-17,12,4,2310,,,
2027-03-18,8,2,2360,,,
2027-03-19,10,3,2400,,,
2027-03-20,18,1,2450,,,
2027-03-21,7,1,2500,711 982 837 919 919 895 919 909 1009 882 891 945,,
2027-03-22,12,6,3160,,,
2027-03-23,15,3,3220,,,
2027-03-24,16,5,3280,,,
2027-03-25,9,3,3340,,,
2027-03-26,7,7,3400,,,
2027-03-27,6,6,3460,,,
2027-03-28,9,3,3520,1514 1355 1507 1594 1551 1605 1656 1543 1707 1341 1475 1235,,
2027-03-29,6,3,3950,,,
2027-03-30,10,3,4020,,,
2027-03-31,8,7,4090,,,
2027-04-01,16,4,4150,,,
2027-04-02,15,6,4220,,,
2027-04-03,7,3,4280,,,
2027-04-04,15,2,4350,2227 2053 2130 2332 2235 2294 2023 2254 1952 2332 2324 2127,,
2027-04-05,13,2,4410,,7000,15540
2027-04-06,12,2,3190,,,
2027-04-07,7,1,3230,,,
2027-04-08,6,1,3280,,,
2027-04-09,17,2,3330,,,
2027-04-10,15,6,3370,,,
2027-04-11,8,5,3420,,17223,47540
