product,allowance,service,amount,destinations,bands,rollover
basic,minutes,call,62min,landline mobile,,
basic,data,data,620MB,,,yes
talk-30,minutes,call,100min,landline mobile,,
mobile-week,minutes,call,100min,mobile,,
basic,texts,message,3,mobile,,
