product,allowance,service,amount,destinations,bands,rollover
basic,minutes,call,62min,landline mobile,,
basic,data,data,620MB,,,yes
plus,minutes,call,310min,,,
plus,data,data,3100MB,,,yes
data-boost,data,data,500MB,,,
week-pass,data,data,200MB,,,
day-pass,data,data,unlimited,,,
talk-30,minutes,call,100min,landline mobile,,
mobile-week,minutes,call,100min,mobile,,
