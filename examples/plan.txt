This week
  Mon  4 people in 2 cars
  Tue  4 people in 2 cars
  Wed  3 people in 2 cars  NO RIDE for Cy
  Thu  3 people in 1 car
  Fri  3 people in 1 car

Ann
  Mon  to work  08:32 - 09:00  Bob picks you up at 08:32
       home     17:15 - 17:41  Bob takes you home
  Tue  to work  08:29 - 09:00  drive, and pick up Di at 08:36
       home     17:00 - 17:31  drive, and drop off Di at 17:24
  Wed  to work  08:29 - 09:00  drive, and pick up Di at 08:36
       home     17:00 - 17:31  drive, and drop off Di at 17:24
  Thu  to work  08:32 - 09:00  Bob picks you up at 08:32
       home     17:15 - 17:43  Bob takes you home
  Fri  to work  08:36 - 09:00  Di picks you up at 08:36
       home     17:15 - 17:43  Di takes you home

Bob
  Mon  to work  08:28 - 09:00  drive, and pick up Ann at 08:32, Cy at 08:42
       home     17:15 - 17:45  drive, and drop off Ann at 17:41
  Tue  to work  08:36 - 09:00  drive, and pick up Cy at 08:42
       home     17:15 - 17:39  drive, and drop off Cy at 17:33
  Wed  to work  07:10 - 07:30  drive alone
       home     15:30 - 15:54  drive alone
  Thu  to work  08:28 - 09:00  drive, and pick up Ann at 08:32, Cy at 08:42
       home     17:15 - 17:47  drive, and drop off Cy at 17:33, Ann at 17:43
  Fri  to work  08:40 - 09:00  Di picks you up at 08:40
       home     17:15 - 17:39  Di takes you home

Cy
  Mon  to work  08:42 - 09:00  Bob picks you up at 08:42
       home     18:00 - 18:18  Di takes you home
  Tue  to work  08:42 - 09:00  Bob picks you up at 08:42
       home     17:15 - 17:33  Bob takes you home
  Wed  NO RIDE                 make your own way there and back
  Thu  to work  08:42 - 09:00  Bob picks you up at 08:42
       home     17:15 - 17:33  Bob takes you home

Di
  Mon  to work  09:36 - 10:00  drive alone
       home     18:00 - 18:35  drive, and drop off Cy at 18:18
  Tue  to work  08:36 - 09:00  Ann picks you up at 08:36
       home     17:00 - 17:24  Ann takes you home
  Wed  to work  08:36 - 09:00  Ann picks you up at 08:36
       home     17:00 - 17:24  Ann takes you home
  Fri  to work  08:29 - 09:00  drive, and pick up Ann at 08:36, Bob at 08:40
       home     17:15 - 17:50  drive, and drop off Bob at 17:39, Ann at 17:43

Running tally of rides, as given/taken
         Before    Mon    Tue    Wed    Thu    Fri  Balance
  Ann      12/4   12/6   14/6   16/6   16/8  16/10       +6
  Bob       6/6    9/6   11/6   11/6   15/6   15/8       +7
  Cy        0/8   0/10   0/12   0/12   0/14   0/14      -14
  Di        2/2    3/2    3/4    3/6    3/6    7/6       +1
  Total   20/20  24/24  28/28  30/30  34/34  38/38        0
