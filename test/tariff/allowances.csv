product,allowance,service,amount,destinations,bands
basic,minutes,call,62min,,
basic,data,data,620MB,,
plus,minutes,call,310min,,
plus,data,data,3100MB,,
data-boost,data,data,500MB,,
week-pass,data,data,200MB,,
day-pass,data,data,unlimited,,
