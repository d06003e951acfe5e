product,allowance,service,amount,destinations,bands
basic,evenings,call,2min,landline,offpeak
day-pass,data,data,unlimited,,
