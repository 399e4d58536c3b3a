History (s, °C, W)
    time     cpu0     cpu1     cpu2     cpu3     case      air  foreground  background  allowance
   0.000    22.00    22.00    22.00    22.00    22.00    22.00
 150.000    69.28    35.09    27.29    25.99    25.77    22.00        2.20        0.00      ample
 300.000    72.00    37.80    30.00    28.71    28.45    22.00        2.20        0.00      ample
 450.000    73.85    39.66    31.86    30.56    30.28    22.00        2.20        0.00      ample
 600.000    33.02    35.21    38.84    73.91    31.53    22.00        2.20        0.00      ample
 750.000    38.03    44.83    73.89    43.72    36.50    35.00        2.20        0.00      ample
 900.000    57.25    67.00    46.02    43.96    39.90    35.00        2.20        0.00      ample
1050.000    45.63    49.13    74.58    54.29    42.22    35.00        2.20        0.00      ample
1200.000    43.47    45.82    47.84    70.01    42.90    35.00        1.69        0.00       1.43
1350.000    43.47    45.82    47.84    70.01    42.90    35.00        1.42        0.00       1.44
1500.000    43.47    45.82    47.84    70.02    42.90    35.00        1.42        0.00       1.43
1650.000    44.22    46.59    68.66    56.26    40.11    22.00        2.20        0.00      ample
1800.000    48.52    42.45    44.02    73.19    38.24    22.00        2.20        0.00      ample

Tasks (s)
task   class            ran  lost to cooling  waited for a core  moves  finished
video  foreground  1320.979          119.021              0.000    104         -
audio  foreground   360.000            0.000              0.000      6         -

Cores (ticks of 1 ms)
core    work  forced idle  natural idle  elapsed
cpu0  679400            0       1120600  1800000
cpu1  368480            0       1431520  1800000
cpu2  233480            0       1566520  1800000
cpu3  399619       119021       1281360  1800000

Peaks (°C)
part   peak  limit
cpu0  75.00  75.00
cpu1  75.00  75.00
cpu2  75.00  75.00
cpu3  75.00  75.00
case  42.90  43.00
