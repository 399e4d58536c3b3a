History (s, °C, W)
    time     cpu0     cpu1     cpu2     cpu3     case  foreground  background  allowance  ceiling
   0.000    28.00    28.00    28.00    28.00    28.00
 150.000    40.53    67.22    45.74    72.47    34.17        0.00        3.60      ample        -
 300.000    66.73    74.94    46.90    55.16    38.55        0.00        3.60      ample        -
 450.000    35.48    35.48    35.48    35.48    35.38        0.00        0.00      ample    33.00
 600.000    33.11    33.11    33.11    33.11    33.04        0.00        0.00      ample    33.00
 750.000    34.55    41.15    35.84    42.43    32.94        0.00        0.87      ample    33.00
 900.000    34.55    41.16    35.84    42.41    32.94        0.00        0.89      ample    33.00
1050.000    50.63    46.46    65.27    63.19    36.81        3.15        0.00      ample    33.00
1200.000    61.77    66.90    56.67    51.36    39.56        3.15        0.00      ample    33.00
1350.000    61.99    68.81    59.41    54.12    41.44        3.15        0.00      ample    33.00
1500.000    72.33    64.95    58.21    54.05    42.73        3.15        0.00      ample    33.00
1650.000    47.65    67.42    51.52    71.32    42.81        0.00        2.69       2.67        -
1800.000    47.65    67.42    51.52    71.32    42.81        0.00        2.67       2.67        -

Tasks (s)
task    class           ran  lost to cooling  waited for a core  moves  finished
call    foreground  540.000            0.000              0.000    248         -
update  background  596.397         1203.603              0.000      9         -
backup  background  596.321         1203.679              0.000      0         -

Cores (ticks of 1 ms)
core    work  forced idle  natural idle  elapsed
cpu0  241170       154800       1404030  1800000
cpu1  731951      1052679         15370  1800000
cpu2  135270       149600       1515130  1800000
cpu3  624327      1050203        125470  1800000

Peaks (°C)
part   peak  limit
cpu0  75.00  75.00
cpu1  74.99  75.00
cpu2  75.00  75.00
cpu3  75.00  75.00
case  42.81  43.00
