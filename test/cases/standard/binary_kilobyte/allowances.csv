product,allowance,service,amount,destinations,bands
basic,data,data,3584kB,,
