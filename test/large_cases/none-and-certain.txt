Fleet: 9 cars in 3 builds
Figures come from bounds, and are compared as printed.

Plan "late", which halts at 2 reports
  wave  day  cars  drawn from
     1    0     5  the whole fleet
     2    2     1  the whole fleet
     3    3     1  the whole fleet
     4    6     2  the whole fleet

  The early waves (day 0) can't reach:
    c (0 cars): no wave can

  With no fault
    halts before wave 2    0%
    halts before wave 3    0%
    halts before wave 4    0%
    finishes             100%
    needless halt          0%

  With fault "certain", which affects 6 cars
    halts before wave 2                  0%
    halts before wave 3                100%
    halts before wave 4                  0%
    finishes                             0%
    affected cars reached, on average  4.00

  With fault "faint", which affects 3 cars
    halts before wave 2                      0%
    halts before wave 3                 <0.001%
    halts before wave 4                 <0.001%
    finishes                           >99.999%
    affected cars reached, on average      3.00

  With fault "empty", which affects 0 cars
    halts before wave 2                  0%
    halts before wave 3                  0%
    halts before wave 4                  0%
    finishes                           100%
    affected cars reached, on average     0

Worst cases
  plan  worst fault  cars reached  needless halt
  late  certain              4.00             0%

Mildest worst case: plan "late"
