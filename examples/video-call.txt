History (s, °C, W)
    time     cpu0     cpu1     cpu2     cpu3     case  foreground  background  allowance
   0.000    28.00    28.00    28.00    28.00    28.00
 180.000    54.27    40.38    35.25    54.26    32.39        2.20        0.00      ample
 360.000    73.74    72.97    71.07    73.14    41.05        2.20        2.90      ample
 540.000    64.87    52.56    54.51    65.96    42.81        2.20        1.05       2.67
 720.000    53.39    62.09    69.14    53.29    42.81        2.20        0.47       2.67
 900.000    61.72    51.97    54.02    70.20    42.81        2.20        0.47       2.67
1080.000    67.48    62.43    50.88    57.12    42.81        2.67        0.00       2.68
1260.000    55.86    55.88    68.81    57.35    42.81        2.20        0.47       2.67
1440.000    56.68    63.22    66.62    51.38    42.81        2.20        0.47       2.67
1620.000    39.30    39.30    39.30    39.30    39.15        0.00        0.85      ample
1800.000    35.15    35.15    35.15    35.15    35.06        0.00        0.00      ample

Tasks (s)
task          class            ran  lost to cooling  waited for a core  moves  finished
video         foreground  1128.900           23.100              0.000    356         -
audio         foreground   288.000            0.000              0.000      7         -
screen share  foreground    90.000            0.000              0.000      0         -
update        background   300.000          694.302              0.000    266  1174.400
backup        background   600.000          799.289              0.000    198  1579.300

Cores (ticks of 1 ms)
core    work  forced idle  natural idle  elapsed
cpu0  806733       650556        342711  1800000
cpu1  671680            0       1128320  1800000
cpu2  481984       493678        824338  1800000
cpu3  446503       372457        981040  1800000

Peaks (°C)
part   peak  limit
cpu0  75.00  75.00
cpu1  75.00  75.00
cpu2  75.00  75.00
cpu3  75.00  75.00
case  42.81  43.00
