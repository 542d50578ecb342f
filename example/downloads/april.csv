Date,Description,Amount,Balance
04/01/2026,Rent,(900.00),341.00
