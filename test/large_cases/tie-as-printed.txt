Fleet: 40 cars in 2 builds
Figures come from bounds, and are compared as printed.

Plan "jumpy", which halts at 1 report
  wave  day  cars  drawn from
     1    0    20  the whole fleet
     2    2    20  the whole fleet

  The early waves (day 0) can reach every build.

  With no fault
    halts before wave 2  18.209%
    finishes             81.791%
    needless halt        18.209%

  With fault "first", which affects 20 cars
    halts before wave 2                >99.999%
    finishes                            <0.001%
    affected cars reached, on average     10.00

  With fault "second", which affects 20 cars
    halts before wave 2                >99.999%
    finishes                            <0.001%
    affected cars reached, on average     10.00

Plan "calm", which halts at 3 reports
  wave  day  cars  drawn from
     1    0    20  the whole fleet
     2    2    20  the whole fleet

  The early waves (day 0) can reach every build.

  With no fault
    halts before wave 2   0.100%
    finishes             99.900%
    needless halt         0.100%

  With fault "first", which affects 20 cars
    halts before wave 2                >99.999%
    finishes                            <0.001%
    affected cars reached, on average     10.00

  With fault "second", which affects 20 cars
    halts before wave 2                >99.999%
    finishes                            <0.001%
    affected cars reached, on average     10.00

Plan "trial", which halts at 1 report
  wave  day  cars  drawn from
     1    0     4  the whole fleet

  The early waves (day 0) can reach every build.
  This plan never updates 36 cars.

  With no fault
    finishes       100%
    needless halt    0%

  With fault "first", which affects 20 cars
    finishes                           100%
    affected cars reached, on average  2.00

  With fault "second", which affects 20 cars
    finishes                           100%
    affected cars reached, on average  2.00

Worst cases
  plan   worst fault  cars reached  needless halt
  jumpy  first               10.00        18.209%
  calm   first               10.00         0.100%
  trial  first                2.00             0%

Mildest worst case: plan "calm"
  It ties with "jumpy", and is no likelier to halt needlessly.
  Plan "trial" is passed over: it updates 36 cars fewer.
