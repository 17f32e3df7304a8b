Fleet: 30,000,000 cars in 1 build
Figures come from bounds, and are compared as printed.

Plan "p", which halts at 100 reports
  wave  day        cars  drawn from
     1    0     300,000  the whole fleet
     2    3   1,500,000  the whole fleet
     3    7   7,500,000  the whole fleet
     4   14  20,700,000  the whole fleet

  The early waves (day 0) can reach every build.

  With no fault
    halts before wave 2    0%
    halts before wave 3    0%
    halts before wave 4    0%
    finishes             100%
    needless halt          0%

  With fault "f", which affects 30,000,000 cars
    halts before wave 2                      <0.001%
    halts before wave 3                      <0.001%
    halts before wave 4                       1.191%
    finishes                                 98.809%
    affected cars reached, on average  29,753,441.60

Worst cases
  plan  worst fault   cars reached  needless halt
  p     f            29,753,441.60             0%

Mildest worst case: plan "p"
