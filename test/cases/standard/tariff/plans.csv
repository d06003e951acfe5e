plan,monthly_fee
basic,9.30
plus,15.50
lite,3.00
