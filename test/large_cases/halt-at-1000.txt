Fleet: 100,000 cars in 4 builds
Figures come from bounds, and are compared as printed.

Plan "halt at 1,000", which halts at 1,000 reports
  wave  day    cars  drawn from
     1    0   1,000  the whole fleet
     2    3   5,000  the whole fleet
     3    7  25,000  the whole fleet
     4   14  69,000  the whole fleet

  The early waves (day 0) can reach every build.

  With no fault
    halts before wave 2   <0.001%
    halts before wave 3   <0.001%
    halts before wave 4   <0.001%
    finishes             >99.999%
    needless halt         <0.001%

  With fault "door lock", which affects 66,000 cars
    halts before wave 2                  <0.001%
    halts before wave 3                  <0.001%
    halts before wave 4                  11.411%
    finishes                             88.589%
    affected cars reached, on average  60,804.93

  With fault "charging", which affects 17,000 cars
    halts before wave 2                  <0.001%
    halts before wave 3                  <0.001%
    halts before wave 4                  <0.001%
    finishes                            >99.999%
    affected cars reached, on average  17,000.00

Worst cases
  plan           worst fault  cars reached  needless halt
  halt at 1,000  door lock       60,804.93        <0.001%

Mildest worst case: plan "halt at 1,000"
