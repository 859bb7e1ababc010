start 2027-01-12 10:00
hours mon-fri 07:00-12:00 12:30-15:30

dry tape    40% 12h, 60% 18h, 80% 36h
dry finish  40% 4h,  60% 6h,  80% 20h

room Bedroom
  humidity 40%
  adjoins Bath
  coat tape 3h
    done 2027-01-11 10:00
  coat finish 2h
    left 30m
  sand 1h30m

room Bath
  humidity 70%
  coat tape 1h
    done 2027-01-11 11:00
  coat finish 45m
  sand 30m
