Fleet: 100,000,000 cars in 1 build
Figures come from bounds, and are compared as printed.

Plan "p", which halts at 100 reports
  wave  day        cars  drawn from
     1    0   1,000,000  the whole fleet
     2    3   5,000,000  the whole fleet
     3    7  25,000,000  the whole fleet
     4   14  69,000,000  the whole fleet

  The early waves (day 0) can reach every build.

  With no fault
    halts before wave 2    0%
    halts before wave 3    0%
    halts before wave 4    0%
    finishes             100%
    needless halt          0%

  With fault "f", which affects 100,000,000 cars
    halts before wave 2                      <0.001%
    halts before wave 3                      <0.001%
    halts before wave 4                       8.933%
    finishes                                 91.067%
    affected cars reached, on average  93,836,209.42

Worst cases
  plan  worst fault   cars reached  needless halt
  p     f            93,836,209.42             0%

Mildest worst case: plan "p"
