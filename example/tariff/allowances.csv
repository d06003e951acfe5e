product,allowance,service,amount,destinations,bands,rollover
basic,minutes,call,62min,landline mobile,,
basic,texts,message,31,mobile,,
basic,data,data,620MB,,,yes
plus,minutes,call,310min,landline mobile,,
plus,evenings,call,unlimited,landline,offpeak,
plus,texts,message,unlimited,mobile,,
plus,data,data,3100MB,,,yes
data-boost,data,data,500MB,,,
day-pass,data,data,unlimited,,,
