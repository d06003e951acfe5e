plan,service,destination,band,price,minimum,step
basic,call,landline,peak,0.20,1min,1min
basic,call,landline,offpeak,0.05,1min,1min
basic,call,mobile,,0.25,1min,1min
basic,call,premium,,0.90,1min,1min
basic,call,freephone,,0,,
basic,call,france,,0.60,1min,1min
basic,message,mobile,,0.10,,
basic,message,france,,0.25,,
basic,data,,,0.02,,1MB
plus,call,landline,,0.10,30s,1s
plus,call,mobile,,0.10,30s,1s
plus,call,premium,,0.90,1min,1min
plus,call,freephone,,0,,
plus,call,france,,0.30,30s,1s
plus,message,mobile,,0.05,,
plus,message,france,,0.15,,
plus,data,,,0.01,,100kB
