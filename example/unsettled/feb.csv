Date,Description,Amount,Balance
01/29/2026,Rent,-900.00,600.00
01/30/2026,Fuel,-62.40,537.60
01/30/2026,Cafe,-4.50,533.10
02/02/2026,Fee,-5.00,528.10
