Fleet: 4 cars in 2 builds

Plan "one first", which halts at 1 report
  wave  day  cars  drawn from
     1    0     1  the whole fleet
     2    1     3  the whole fleet

  The early waves (day 0) can reach every build.

  With no fault
    halts before wave 2    0%  exactly 0
    finishes             100%  exactly 1
    needless halt          0%  exactly 0

  With fault "wipers", which affects 2 cars
    halts before wave 2                 0.100%  exactly 1/1000
    finishes                           99.900%  exactly 999/1000
    affected cars reached, on average     2.00  exactly 1999/1000

  With fault "radio", which affects 2 cars
    halts before wave 2                 0.100%  exactly 1/1000
    finishes                           99.900%  exactly 999/1000
    affected cars reached, on average     2.00  exactly 1999/1000

Worst cases
  plan       worst fault  cars reached  needless halt
  one first  wipers               2.00             0%

Mildest worst case: plan "one first"
