plan,service,destination,band,price,minimum,step
basic,call,landline,,0.05,1min,1min
basic,call,mobile,,0.25,1min,1min
basic,call,premium,,0.90,1min,1min
basic,call,france,,0.60,1min,1min
basic,call,clock,,0.45,1min,1min
basic,message,mobile,,0.10,,
basic,message,france,,0.25,,
plus,call,landline,,0.10,30s,1s
plus,call,france,,0.30,30s,1s
plus,message,mobile,,0.05,,
