addon,price,days
data-boost,4.00,
