Fleet: 100,000 cars in 4 builds
Figures come from bounds, and are compared as printed.

Plan "two trials", which halts at 12 reports
  wave  day    cars  drawn from
     1    0     500  sedan-2026, suv-2026
     2    0     500  sedan-2023, van-2022
     3    5   2,000  the whole fleet
     4   12  97,000  the whole fleet

  The early waves (day 0) can reach every build.

  With no fault
    halts before wave 2        0%
    halts before wave 3   <0.001%
    halts before wave 4   <0.001%
    finishes             >99.999%
    needless halt         <0.001%

  With fault "wipers", which affects 34,000 cars
    halts before wave 2                      0%
    halts before wave 3                  0.240%
    halts before wave 4                 90.459%
    finishes                             9.301%
    affected cars reached, on average  4,028.50

Worst cases
  plan        worst fault  cars reached  needless halt
  two trials  wipers           4,028.50        <0.001%

Mildest worst case: plan "two trials"
