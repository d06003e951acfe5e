product,allowance,service,amount,destinations,bands,rollover,notes
basic,minutes,call,62min,landline mobile,,,notes
basic,data,data,620MB,,,yes,notes
talk-30,minutes,call,100min,landline mobile,,,notes
mobile-week,minutes,call,100min,mobile,,,notes
