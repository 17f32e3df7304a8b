Fleet: 100,000,000 cars in 2 builds
Figures come from bounds, and are compared as printed.

Plan "p", which halts at 100 reports
  wave  day        cars  drawn from
     1    0   1,000,000  the whole fleet
     2    3   5,000,000  the whole fleet
     3    7  25,000,000  the whole fleet
     4   14  69,000,000  the whole fleet

  The early waves (day 0) can reach every build.

  With no fault
    halts before wave 2    0%
    halts before wave 3    0%
    halts before wave 4    0%
    finishes             100%
    needless halt          0%

  With fault "f", which affects 50,000,000 cars
    halts before wave 2                      <0.001%
    halts before wave 3                      <0.001%
    halts before wave 4                      63.753%
    finishes                                 36.247%
    affected cars reached, on average  28,005,257.92

Worst cases
  plan  worst fault   cars reached  needless halt
  p     f            28,005,257.92             0%

Mildest worst case: plan "p"
