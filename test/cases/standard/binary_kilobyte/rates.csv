plan,service,destination,band,price,minimum,step
basic,call,landline,,0.20,1min,1min
basic,call,mobile,,0.25,1min,1min
basic,call,premium,,0.90,1min,1min
basic,call,freephone,,0,,
basic,call,abroad,,0.60,1min,1min
basic,message,mobile,,0.10,,
basic,data,,,0.02,,1kB
