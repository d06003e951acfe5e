product,allowance,service,amount,destinations,bands,rollover
basic,minutes,call,62min,landline mobile,,
basic,data,data,620MB,,,yes
talk-30,minutes,call,100min,landline mobile,,
mobile-week,minutes,call,100min,mobile,,
longer,abroad,call,10min,abroad,,
shorter,abroad,call,10min,abroad,,
