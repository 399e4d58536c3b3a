History (s, °C, W)
    time     cpu0     cpu1     cpu2     cpu3     case  foreground  background  allowance
   0.000    28.00    28.00    28.00    28.00    28.00
 180.000    54.27    40.38    35.25    54.26    32.39        2.20        0.00      ample
 360.000    73.74    72.97    71.07    73.14    41.05        2.20        2.90      ample
 540.000    64.89    52.56    54.51    65.94    42.81        2.20        1.05       2.67
 720.000    53.41    62.09    69.10    53.31    42.81        2.20        0.47       2.67
 900.000    61.76    51.97    54.00    70.18    42.81        2.20        0.47       2.67
1080.000    67.11    62.39    50.96    57.44    42.81        2.67        0.00       2.68
1260.000    56.74    70.30    57.04    53.83    42.81        2.20        0.47       2.67
1440.000    55.04    51.29    58.90    72.68    42.81        2.20        0.47       2.67
1620.000    39.30    39.30    39.30    39.30    39.15        0.00        0.85      ample
1800.000    35.15    35.15    35.15    35.15    35.06        0.00        0.00      ample

Tasks (s)
task          class            ran  lost to cooling  waited for a core  moves  finished
video         foreground  1128.900           23.100              0.000    355         -
audio         foreground   288.000            0.000              0.000      9         -
screen share  foreground    90.000            0.000              0.000      0         -
update        background   300.000          706.525              0.000    269  1186.900
backup        background   600.000          799.289              0.000    201  1579.300

Cores (ticks of 1 ms)
core    work  forced idle  natural idle  elapsed
cpu0  807034       649435        343531  1800000
cpu1  630420            0       1169580  1800000
cpu2  481967       500218        817815  1800000
cpu3  487479       379261        933260  1800000

Peaks (°C)
part   peak  limit
cpu0  75.00  75.00
cpu1  75.00  75.00
cpu2  75.00  75.00
cpu3  75.00  75.00
case  42.81  43.00
