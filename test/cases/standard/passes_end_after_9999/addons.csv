addon,price,days
talk-30,3.00,30
mobile-week,1.00,7
longer,1.00,3000002
shorter,1.00,3000000
