irrigation_mm,humidity,aphids,leaf_damage,nitrogen,organic_matter,plot_slope,leaf_area,sun_hours,plant_height,phosphorus,soil_moisture,rain_mm,road_km,frost_days,mean_temp,yield_t_ha,plot_ha
137,68,166,16.4,30,2.9,6.7,3.9,1747,85,13.6,26.8,670,5.8,40,17.0,7.0,2
129,66,160,9.2,44,3.7,4.6,4.6,1798,86,24.4,31.0,708,5.9,35,17.1,7.4,2
167,70,123,11.7,41,4.3,4.6,4.9,1469,106,19.4,33.4,738,6.4,52,13.3,9.0,2
241,68,164,17.1,52,4.5,5.3,4.0,,89,33.3,23.6,634,8.6,31,17.9,7.2,2
,54,209,23.8,25,2.8,6.0,2.8,1744,72,12.5,24.1,437,7.4,33,19.9,5.8,2
125,71,180,23.9,45,4.4,4.6,4.5,1699,90,24.7,35.6,761,7.6,39,14.2,,2
195,61,153,13.2,43,4.7,5.3,4.3,1572,100,21.9,25.4,653,3.2,46,15.5,9.1,2
194,63,107,13.9,53,4.0,3.8,4.0,1744,86,30.2,27.8,726,8.0,37,,7.5,2
270,65,163,19.6,30,3.2,6.3,3.7,1841,86,17.9,27.8,626,5.7,34,17.6,7.2,2
188,64,137,8.7,55,5.2,3.1,4.8,1758,98,29.7,32.9,640,5.7,39,16.2,9.0,2
154,74,,15.2,42,,5.4,5.3,1616,107,17.9,33.8,748,9.5,41,15.7,10.0,2
233,59,171,17.5,45,4.2,,2.9,1655,77,29.1,20.0,495,5.0,28,17.4,5.8,2
283,55,162,13.1,35,3.7,6.2,4.8,,91,14.6,22.4,556,7.2,37,17.7,6.6,2
221,60,163,,51,4.3,5.9,3.8,1802,86,29.1,26.8,580,9.9,35,15.7,7.6,2
215,59,165,13.9,27,3.0,4.9,4.6,1568,90,21.1,20.1,531,5.9,46,15.1,7.3,2
175,74,148,15.8,33,3.4,7.5,3.3,,,23.3,31.1,,9.0,24,18.7,6.4,2
,56,134,9.1,54,5.4,6.3,4.3,1803,,37.0,23.7,451,5.9,36,17.5,7.5,2
238,64,194,17.7,51,3.8,5.9,5.0,1622,88,27.5,23.6,585,6.8,40,16.3,8.1,2
147,69,151,15.0,49,4.0,7.0,5.9,1707,110,32.7,,727,3.1,,16.2,10.2,2
150,,148,10.5,,2.5,5.5,5.5,1758,110,29.5,30.7,650,3.9,46,15.5,9.9,2
167,71,207,19.2,28,2.8,4.1,4.6,1697,98,21.8,30.6,735,4.7,35,17.1,8.9,2
252,62,165,14.4,35,3.8,4.4,4.3,1578,90,26.7,31.4,732,5.6,48,12.1,7.6,2
212,80,87,10.8,,3.1,5.9,4.1,1889,93,23.1,30.0,684,5.9,28,19.0,8.3,2
252,59,147,11.9,57,4.7,3.9,5.1,1927,91,33.1,25.7,570,4.8,16,20.8,9.1,2
209,71,146,14.6,49,4.1,5.3,3.5,1734,94,32.0,28.5,697,5.4,29,20.5,6.5,2
155,76,217,20.5,53,4.2,6.4,4.7,1924,87,42.7,37.5,769,4.8,24,19.3,8.1,2
232,62,64,7.5,37,,,3.8,1759,80,23.2,28.8,611,5.3,25,16.8,5.7,2
204,75,179,18.8,39,3.1,5.3,3.7,1671,73,27.8,29.2,702,6.3,40,14.6,5.7,2
146,69,69,3.6,57,4.8,7.1,4.3,1602,97,29.7,24.9,678,3.5,40,14.3,8.1,2
232,62,145,11.0,35,4.2,7.7,4.5,1869,91,,27.0,546,5.7,32,18.3,7.9,2
167,74,134,10.1,44,3.7,4.6,5.2,1733,107,23.6,31.5,737,5.9,46,16.5,8.8,2
247,71,,17.4,49,3.8,5.0,3.7,1725,70,30.8,29.6,610,7.6,39,17.1,6.0,2
189,73,165,14.7,19,3.3,4.2,3.9,1677,,20.0,29.5,665,7.7,45,16.0,6.6,2
152,60,194,15.1,47,3.9,6.3,4.3,1701,91,20.6,27.6,618,6.7,31,14.2,8.5,2
321,65,111,6.7,,4.6,4.8,3.5,1779,71,28.9,18.5,482,2.9,28,17.5,6.3,2
289,52,181,,35,3.1,6.4,2.9,1753,77,19.2,21.1,454,6.5,28,18.8,5.7,2
260,60,172,20.0,45,2.8,5.9,4.1,2005,84,23.9,23.2,,5.3,15,19.9,6.5,2
111,84,147,13.1,43,4.9,2.5,4.4,1749,96,29.8,30.3,657,5.6,26,19.3,7.7,2
,61,114,13.6,42,3.9,3.3,4.4,1897,95,27.8,20.0,456,4.8,18,20.6,8.7,2
164,,166,15.8,38,3.7,5.3,,1736,86,23.5,32.1,658,5.9,37,17.2,6.4,2
,56,158,14.6,27,1.9,4.0,3.4,1680,76,11.2,23.4,516,3.7,47,15.2,5.5,2
233,47,192,17.4,36,2.2,6.2,2.5,1999,67,18.6,20.3,460,8.7,20,18.7,5.4,2
187,69,173,16.5,32,2.7,4.2,4.7,1689,98,22.8,37.0,803,5.9,30,16.6,7.9,2
170,72,112,14.7,24,2.3,5.0,4.6,1686,84,27.8,30.2,,3.7,43,17.9,7.8,2
266,56,160,13.0,47,4.1,4.5,4.7,1585,94,21.6,23.7,481,4.4,48,13.2,7.1,2
153,72,175,16.7,37,3.9,3.7,4.0,1832,107,21.8,32.3,846,4.6,,19.0,7.3,2
221,67,183,18.2,30,3.1,4.4,3.3,1964,88,26.5,28.7,651,,26,18.5,6.7,2
185,65,123,13.2,42,4.8,2.5,4.3,,95,28.1,30.1,684,6.0,48,15.2,8.7,2
253,65,160,13.6,36,3.7,2.5,4.2,2054,82,17.5,27.2,627,4.3,13,19.2,6.6,2
234,67,175,11.5,,4.4,7.1,5.3,1565,87,33.1,29.2,676,4.6,41,15.2,9.1,2
186,65,205,15.8,38,3.8,6.7,4.5,1887,83,22.6,24.6,648,7.5,23,18.1,7.8,2
153,59,132,8.7,43,4.3,,4.4,1793,86,26.4,24.0,625,6.5,12,22.3,7.3,2
356,58,193,12.1,43,3.8,2.0,3.8,1807,84,22.3,20.1,471,5.3,34,16.5,7.5,2
303,56,68,5.9,48,2.7,5.5,3.2,1711,76,18.2,25.2,384,7.8,42,16.0,5.0,2
222,62,201,19.5,45,3.3,6.9,3.8,1582,85,29.2,22.7,551,6.3,47,14.7,7.4,2
105,68,113,8.8,30,3.4,4.4,5.1,1747,98,20.6,30.3,671,7.3,32,17.8,9.4,2
167,76,145,12.1,46,4.5,4.5,5.4,1784,103,30.3,34.7,760,4.4,30,18.1,8.7,2
233,63,136,14.9,44,3.0,6.9,3.6,1627,84,25.1,22.1,603,8.6,36,17.0,6.0,2
167,75,161,12.4,51,4.2,5.1,4.4,1953,85,21.1,33.5,787,8.1,27,17.0,7.5,2
189,56,164,12.8,37,3.3,4.9,2.9,1711,73,23.5,26.6,658,8.0,29,15.9,4.3,2
