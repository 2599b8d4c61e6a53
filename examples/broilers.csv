date,deaths,culls,feed_kg,weights_g
2027-03-01,3,0,6.5,
2027-03-02,2,1,8.4,
2027-03-03,1,0,10.3,84 79 91 88 72 86 90 83 95 82
2027-03-04,0,2,11.8,
2027-03-05,1,0,13.3,128 141 119
2027-03-06,0,0,15.2,
2027-03-07,0,1,17.1,182 176 195 158 188 179 204 185 171 190 168 186
2027-03-08,1,0,19.2,
