Fleet: 100,000 cars in 4 builds
Figures come from bounds, and are compared as printed.

Plan "newest first", which halts at 30 reports
  wave  day    cars  drawn from
     1    0   1,000  sedan-2026, suv-2026
     2    3   5,000  sedan-2026, suv-2026
     3    7  25,000  the whole fleet
     4   14  69,000  the whole fleet

  The early waves (day 0) can't reach:
    sedan-2023 (14,000 cars): not until wave 3, on day 7
    van-2022 (3,000 cars): not until wave 3, on day 7

  With no fault
    halts before wave 2   <0.001%
    halts before wave 3   <0.001%
    halts before wave 4   <0.001%
    finishes             >99.999%
    needless halt         <0.001%

  With fault "charging", which affects 17,000 cars
    halts before wave 2                 <0.001%
    halts before wave 3                 <0.001%
    halts before wave 4                >99.999%
    finishes                            <0.001%
    affected cars reached, on average  4,521.28

  With fault "tailgate", which affects 3,000 cars
    halts before wave 2                 <0.001%
    halts before wave 3                 <0.001%
    halts before wave 4                 89.518%
    finishes                            10.482%
    affected cars reached, on average  1,029.35

Plan "everyone", which halts at 30 reports
  wave  day    cars  drawn from
     1    0   1,000  the whole fleet
     2    3   5,000  the whole fleet
     3    7  25,000  the whole fleet
     4   14  69,000  the whole fleet

  The early waves (day 0) can reach every build.

  With no fault
    halts before wave 2   <0.001%
    halts before wave 3   <0.001%
    halts before wave 4   <0.001%
    finishes             >99.999%
    needless halt         <0.001%

  With fault "charging", which affects 17,000 cars
    halts before wave 2                 <0.001%
    halts before wave 3                 99.996%
    halts before wave 4                  0.004%
    finishes                            <0.001%
    affected cars reached, on average  1,020.15

  With fault "tailgate", which affects 3,000 cars
    halts before wave 2                <0.001%
    halts before wave 3                <0.001%
    halts before wave 4                98.981%
    finishes                            1.019%
    affected cars reached, on average   951.20

Worst cases
  plan          worst fault  cars reached  needless halt
  newest first  charging         4,521.28        <0.001%
  everyone      charging         1,020.15        <0.001%

Mildest worst case: plan "everyone"
