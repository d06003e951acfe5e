band,days,from,to
peak,mon-fri,07:00,19:00
offpeak,mon-fri,19:00,07:00
offpeak,sat-sun,07:00,07:00
