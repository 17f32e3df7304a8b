Fleet: 5 cars in 3 builds

Plan "two trials", which halts at 1 report
  wave  day  cars  drawn from
     1    0     1  new
     2    0     1  old
     3    2     1  the whole fleet
     4    3     2  the whole fleet

  The early waves (day 0) can't reach:
    retired (0 cars): no wave can

  With no fault
    halts before wave 2       0%  exactly 0
    halts before wave 3       0%  exactly 0
    halts before wave 4  19.000%  exactly 19/100
    finishes             81.000%  exactly 81/100
    needless halt        19.000%  exactly 19/100

  With fault "charging", which affects 2 cars
    halts before wave 2                     0%  exactly 0
    halts before wave 3                     0%  exactly 0
    halts before wave 4                55.000%  exactly 11/20
    finishes                           45.000%  exactly 9/20
    affected cars reached, on average     1.63  exactly 49/30

Worst cases
  plan        worst fault  cars reached  needless halt
  two trials  charging             1.63        19.000%

Mildest worst case: plan "two trials"
