Date,Description,Amount,Balance
01/05/2026,Client payment,"1,200.00","1,700.00"
01/30/2026,POS 4411 CAFE,(4.50),"1,695.50"
01/30/2026,POS 4411 CAFE,(4.50),"1,691.00"
