addon,price,days
data-boost,4.00,
week-pass,3.00,7
day-pass,1.50,1
