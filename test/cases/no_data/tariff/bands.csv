band,days,from,to
all,mon-sun,00:00,24:00
