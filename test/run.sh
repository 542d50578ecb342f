#!/bin/sh
# Runs the built program on the README's example.
set -eu

example=$(dirname "$0")/../example
cat > expected <<'END'
date,description,amount,balance,gap_before,sources
2026-01-05,Client payment,1200.00,1700.00,,january.csv:2
"2026-01-30","POS 4411 CAFE","-4.50","1695.50","","january.csv:3 export.csv:6"
"2026-01-30","POS 4411 CAFE","-4.50","1691.00","","january.csv:4 export.csv:5"
"2026-02-02","Rent","-900.00","791.00","","export.csv:4"
"2026-04-01","Rent","-900.00","341.00","450.00","april.csv:2"
END

code=0
"$PROGRAM" "$example/downloads" --profile "$example/bank.profile" > out 2> err || code=$?
[ "$code" = 1 ]
diff expected out
grep -qxF 'gap: 2026-02-02 to 2026-04-01: a download is missing, worth 450.00 net' err
