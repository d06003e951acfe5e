product,allowance,service,amount,destinations,bands
basic,minutes,call,10min,landline mobile,
plus,texts,message,unlimited,mobile,
