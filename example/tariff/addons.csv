addon,price,days
data-boost,4.00,
day-pass,1.50,1
