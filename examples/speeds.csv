from,to,km_per_day
1750,1849,300
1850,1899,600
1900,1929,900
1930,1949,3000
1950,,20000
