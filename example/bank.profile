date = Date
description = Description
amount = Amount
balance = Balance
date format = MM/DD/YYYY

# The bank's other export.
[export*.csv]
date = Booked
description = Text
debit = Debit
credit = Credit
balance = Balance
date format = DD.MM.YYYY
decimal = comma
