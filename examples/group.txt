# Minutes by car. A second number is the time in the other direction.
travel Elm      work  22 26
travel Oak      work  20 24
travel Mill     work  18
travel Harbor   work  24
travel Elm      Oak    4
travel Oak      Mill   6
travel Elm      Harbor 7

person Ann
  home Elm
  hours mon-fri 9:00-17:00
  car mon-fri 4
  detour 12

person Bob
  home Oak
  hours mon-tue,thu-fri 9:00-17:15
  hours wed 7:30-15:30
  car mon-fri 5
  detour 12

person Cy  # has no car
  home Mill
  hours mon 9:15-18:00
  hours tue,thu 9:00-17:00
  hours wed 7:30-17:00

person Di
  home Harbor
  hours mon 10:00-18:00
  hours tue-wed,fri 9:00-17:00
  car mon,fri 3
  detour 12
  wait 30
