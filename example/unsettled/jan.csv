Date,Description,Amount,Balance
01/28/2026,Client,500.00,1500.00
01/29/2026,Rent,-900.00,600.00
01/30/2026,Cafe,-4.50,595.50
01/30/2026,Fuel hold,-50.00,545.50
