Fleet: 100,000 cars in 4 builds
Figures come from bounds, and are compared as printed.

Plan "halt at 10", which halts at 10 reports
  wave  day    cars  drawn from
     1    0   1,000  the whole fleet
     2    3   5,000  the whole fleet
     3    7  25,000  the whole fleet
     4   14  69,000  the whole fleet

  The early waves (day 0) can reach every build.

  With no fault
    halts before wave 2  <0.001%
    halts before wave 3  <0.001%
    halts before wave 4   3.966%
    finishes             96.034%
    needless halt         3.966%

  With fault "door lock", which affects 66,000 cars
    halts before wave 2                >99.999%
    halts before wave 3                 <0.001%
    halts before wave 4                 <0.001%
    finishes                            <0.001%
    affected cars reached, on average    660.00

  With fault "charging", which affects 17,000 cars
    halts before wave 2                35.758%
    halts before wave 3                64.242%
    halts before wave 4                <0.001%
    finishes                           <0.001%
    affected cars reached, on average   716.10

  With fault "tailgate", which affects 3,000 cars
    halts before wave 2                <0.001%
    halts before wave 3                 5.837%
    halts before wave 4                94.163%
    finishes                           <0.001%
    affected cars reached, on average   886.29

Plan "halt at 40", which halts at 40 reports
  wave  day    cars  drawn from
     1    0   1,000  the whole fleet
     2    3   5,000  the whole fleet
     3    7  25,000  the whole fleet
     4   14  69,000  the whole fleet

  The early waves (day 0) can reach every build.

  With no fault
    halts before wave 2   <0.001%
    halts before wave 3   <0.001%
    halts before wave 4   <0.001%
    finishes             >99.999%
    needless halt         <0.001%

  With fault "door lock", which affects 66,000 cars
    halts before wave 2                99.985%
    halts before wave 3                 0.015%
    halts before wave 4                <0.001%
    finishes                           <0.001%
    affected cars reached, on average   660.49

  With fault "charging", which affects 17,000 cars
    halts before wave 2                 <0.001%
    halts before wave 3                 99.183%
    halts before wave 4                  0.817%
    finishes                            <0.001%
    affected cars reached, on average  1,054.75

  With fault "tailgate", which affects 3,000 cars
    halts before wave 2                 <0.001%
    halts before wave 3                 <0.001%
    halts before wave 4                 75.050%
    finishes                            24.950%
    affected cars reached, on average  1,447.69

Worst cases
  plan        worst fault  cars reached  needless halt
  halt at 10  tailgate           886.29         3.966%
  halt at 40  tailgate         1,447.69        <0.001%

Mildest worst case: plan "halt at 10"
