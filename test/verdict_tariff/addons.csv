addon,price,days
talk-30,3.00,30
mobile-week,1.00,7
