test read_days {
  "mon"         => [:mon]
  "Mon-WED"     => [:mon, :tue, :wed]
  "mon,thu-fri" => [:mon, :thu, :fri]
  "sat-tue"     => [:sat, :sun, :mon, :tue]
  "tue,mon-tue" => [:tue, :mon]
  ""            => none
  "mon,"        => none
  "mon-"        => none
  "mon-tue-wed" => none
  "monday"      => none
}

test read_hours {
  "9:00-17:30"  => Hours { start: 540, end: 1050 }
  "00:00-24:00" => Hours { start: 0, end: 1440 }
  "22:00-6:00"  => Hours { start: 1320, end: 1800 }
  "16:00-0:00"  => Hours { start: 960, end: 1440 }
  "9:00-9:00"   => none
  "24:00-0:00"  => none
  "9:00-24:01"  => none
  "9:60-17:00"  => none
  "9:0-17:00"   => none
  "9-17"        => none
  "9:00"        => none
  "+9:00-17:00" => none
}

test time_text {
  :mon, 0    => "00:00"
  :mon, 485  => "08:05"
  :mon, 1439 => "23:59"
  :sun, 1800 => "Mon 06:00"
  :mon, -15  => "Sun 23:45"
}
