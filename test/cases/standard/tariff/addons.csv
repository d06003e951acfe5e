addon,price,days
data-boost,4.00,
week-pass,3.00,7
day-pass,1.50,1
talk-30,3.00,30
mobile-week,1.00,7
