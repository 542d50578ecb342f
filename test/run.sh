#!/bin/sh
# Runs the built program on the README's examples.
set -eu

example=$(dirname "$0")/../example
cat > expected <<'END'
date,description,amount,balance,gap_before,sources
2026-01-05,Client payment,1200.00,1700.00,,january.csv:2
"2026-01-30","POS 4411 CAFE","-4.50","1695.50","","january.csv:3 export.csv:6"
"2026-01-30","POS 4411 CAFE","-4.50","1691.00","","january.csv:4 export.csv:5"
"2026-02-02","Rent","-900.00","791.00","","export.csv:4"
"2026-04-01","Rent","-900.00","341.00","450.00","april.csv:2"
END

code=0
"$PROGRAM" "$example/downloads" --profile "$example/bank.profile" > out 2> err || code=$?
[ "$code" = 1 ]
diff expected out
diff - err <<'END'
gap: 2026-02-02 to 2026-04-01: a download is missing, worth 450.00 net
  the balance is 791.00 after export.csv:4, but 1241.00 before april.csv:2
5 rows from 3 downloads, 2026-01-05 to 2026-04-01; 2 repeats merged; 1 gap
END

head -n 4 expected > january
echo '3 of 5 rows written; no gaps' >> january
"$PROGRAM" "$example/downloads" --profile "$example/bank.profile" \
  --from 2026-01-01 --to 2026-01-31 > out 2> err
cat out err | diff january -

cat > expected <<'END'
date,description,amount,balance,gap_before,sources
2026-01-28,Client,500.00,1500.00,,jan.csv:2
"2026-01-29","Rent","-900.00","600.00","","jan.csv:3 feb.csv:2"
"2026-01-30","Fuel","-62.40","537.60","","feb.csv:3"
"2026-01-30","Cafe","-4.50","533.10","","feb.csv:4"
"2026-02-02","Fee","-5.00","528.10","","feb.csv:5"
replaced: jan.csv:4 2026-01-30 "Cafe" -4.50: now feb.csv:4
replaced: jan.csv:5 2026-01-30 "Fuel hold" -50.00: check, feb.csv has no row of that amount
5 rows from 2 downloads, 2026-01-28 to 2026-02-02; 1 repeat merged; 2 rows replaced; no gaps
END

"$PROGRAM" "$example/unsettled" --profile "$example/bank.profile" --settle 3 > out 2> err
cat out err | diff expected -
