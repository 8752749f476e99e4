travel Elm work 20
travel Oak work 15
travel Elm Oak 5

person Ann
  home Elm
  hours mon 9:00-17:00
  car mon 4

person Bob
  home Elm
  hours mon 9:00-17:00
  car mon 4

person Cy
  home Oak
  hours mon 9:00-17:00
