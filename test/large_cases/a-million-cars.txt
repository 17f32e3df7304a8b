Fleet: 1,000,000 cars in 3 builds
Figures come from bounds, and are compared as printed.

Plan "quarter", which halts at 100 reports
  wave  day     cars  drawn from
     1    0   10,000  the whole fleet
     2    3   50,000  the whole fleet
     3    7  250,000  the whole fleet
     4   14  690,000  the whole fleet

  The early waves (day 0) can reach every build.

  With no fault
    halts before wave 2  <0.001%
    halts before wave 3  <0.001%
    halts before wave 4   0.933%
    finishes             99.067%
    needless halt         0.933%

  With fault "rare", which affects 20,000 cars
    halts before wave 2                 <0.001%
    halts before wave 3                 <0.001%
    halts before wave 4                 99.593%
    finishes                             0.407%
    affected cars reached, on average  6,256.21

Worst cases
  plan     worst fault  cars reached  needless halt
  quarter  rare             6,256.21         0.933%

Mildest worst case: plan "quarter"
