Fleet: 1,000,000 cars in 4 builds
Figures come from bounds, and are compared as printed.

Plan "p", which halts at 1,000 reports
  wave  day     cars  drawn from
     1    0    5,000  a, b
     2    0    5,000  c, d
     3    3   25,000  a, b
     4    3   25,000  c, d
     5    7  250,000  the whole fleet
     6   14  690,000  the whole fleet

  The early waves (day 0) can reach every build.

  With no fault
    halts before wave 2        0%
    halts before wave 3   <0.001%
    halts before wave 4        0%
    halts before wave 5   <0.001%
    halts before wave 6   <0.001%
    finishes             >99.999%
    needless halt         <0.001%

  With fault "f", which affects 500,000 cars
    halts before wave 2                        0%
    halts before wave 3                   <0.001%
    halts before wave 4                        0%
    halts before wave 5                   <0.001%
    halts before wave 6                  >99.999%
    finishes                              <0.001%
    affected cars reached, on average  155,000.00

Worst cases
  plan  worst fault  cars reached  needless halt
  p     f              155,000.00        <0.001%

Mildest worst case: plan "p"
