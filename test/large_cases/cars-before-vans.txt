Fleet: 1,000,000 cars in 4 builds
Figures come from bounds, and are compared as printed.

Plan "cars first", which halts at 12 reports
  wave  day     cars  drawn from
     1    0   10,000  sedan, suv
     2    3   50,000  sedan, suv
     3    7  250,000  the whole fleet
     4   14  690,000  the whole fleet

  The early waves (day 0) can't reach:
    van (250,000 cars): not until wave 3, on day 7
    truck (150,000 cars): not until wave 3, on day 7

  With no fault
    halts before wave 2  <0.001%
    halts before wave 3  <0.001%
    halts before wave 4   0.731%
    finishes             99.269%
    needless halt         0.731%

  With fault "door lock", which affects 650,000 cars
    halts before wave 2                   <0.001%
    halts before wave 3                    0.296%
    halts before wave 4                   99.704%
    finishes                              <0.001%
    affected cars reached, on average  201,754.25

Worst cases
  plan        worst fault  cars reached  needless halt
  cars first  door lock      201,754.25         0.731%

Mildest worst case: plan "cars first"
