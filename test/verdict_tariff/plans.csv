plan,monthly_fee
basic,9.30
