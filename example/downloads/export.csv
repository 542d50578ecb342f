Account 12345678

Booked;Text;Debit;Credit;Balance
02.02.2026;Rent;900,00;;791,00
30.01.2026;Corner Café;4,50;;1.691,00
30.01.2026;Corner Café;4,50;;1.695,50
