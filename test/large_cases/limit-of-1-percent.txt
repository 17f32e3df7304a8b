Fleet: 100,000 cars in 4 builds
Figures come from bounds, and are compared as printed.

Plan "halt at 8", which halts at 8 reports
  wave  day    cars  drawn from
     1    0   1,000  the whole fleet
     2    3   5,000  the whole fleet
     3    7  25,000  the whole fleet
     4   14  69,000  the whole fleet

  The early waves (day 0) can reach every build.

  With no fault
    halts before wave 2  <0.001%
    halts before wave 3  <0.001%
    halts before wave 4  15.506%
    finishes             84.494%
    needless halt        15.506%

  With fault "door lock", which affects 66,000 cars
    halts before wave 2                >99.999%
    halts before wave 3                 <0.001%
    halts before wave 4                 <0.001%
    finishes                            <0.001%
    affected cars reached, on average    660.00

  With fault "charging", which affects 17,000 cars
    halts before wave 2                62.598%
    halts before wave 3                37.402%
    halts before wave 4                <0.001%
    finishes                           <0.001%
    affected cars reached, on average   487.96

Plan "halt at 12", which halts at 12 reports
  wave  day    cars  drawn from
     1    0   1,000  the whole fleet
     2    3   5,000  the whole fleet
     3    7  25,000  the whole fleet
     4   14  69,000  the whole fleet

  The early waves (day 0) can reach every build.

  With no fault
    halts before wave 2  <0.001%
    halts before wave 3  <0.001%
    halts before wave 4   0.731%
    finishes             99.269%
    needless halt         0.731%

  With fault "door lock", which affects 66,000 cars
    halts before wave 2                >99.999%
    halts before wave 3                 <0.001%
    halts before wave 4                 <0.001%
    finishes                            <0.001%
    affected cars reached, on average    660.00

  With fault "charging", which affects 17,000 cars
    halts before wave 2                15.755%
    halts before wave 3                84.245%
    halts before wave 4                <0.001%
    finishes                           <0.001%
    affected cars reached, on average   886.11

Plan "halt at 20", which halts at 20 reports
  wave  day    cars  drawn from
     1    0   1,000  the whole fleet
     2    3   5,000  the whole fleet
     3    7  25,000  the whole fleet
     4   14  69,000  the whole fleet

  The early waves (day 0) can reach every build.

  With no fault
    halts before wave 2   <0.001%
    halts before wave 3   <0.001%
    halts before wave 4   <0.001%
    finishes             >99.999%
    needless halt         <0.001%

  With fault "door lock", which affects 66,000 cars
    halts before wave 2                >99.999%
    halts before wave 3                 <0.001%
    halts before wave 4                 <0.001%
    finishes                            <0.001%
    affected cars reached, on average    660.00

  With fault "charging", which affects 17,000 cars
    halts before wave 2                  0.056%
    halts before wave 3                 99.944%
    halts before wave 4                 <0.001%
    finishes                            <0.001%
    affected cars reached, on average  1,019.52

Worst cases
  plan        worst fault  cars reached  needless halt
  halt at 8   door lock          660.00        15.506%
  halt at 12  charging           886.11         0.731%
  halt at 20  charging         1,019.52        <0.001%

Limit on a needless halt: 1.000%
Mildest worst case: plan "halt at 12"
  Plan "halt at 8" is ruled out: it is too likely to halt needlessly.
