addon,price,days
