#!/bin/sh
set -eu
# Tests the output and exit codes of the built program, $PROGRAM. It runs in an empty folder.

# The README's example.
"$PROGRAM" "$(dirname "$0")/../examples/millbrook.csv" --out table.csv 2> err
diff - table.csv <<'END'
TOWN OF MILLBROOK OPERATING BUDGET,,,
,,Fiscal Year 2027,
Account,2026 Actual,Requested,Approved
POLICE,,,
Salaries,"$ 412,300","$ 431,000","$ 428,500"
Cruiser replacement,,"58,000","54,000"
Training and certification,"12,450","14,000",
Total Police,"424,750","503,000","482,500"
HIGHWAY,,,
Snow and ice removal on town roads,"96,200","110,000","105,000"
Paving under warrant article 12,,"40,000","40,000"
State reimbursement,"(18,000)","(20,000)","(20,000)"
Total Highway,"78,200","130,000","152,000"
Total Operating Budget,"$ 502,950","$ 633,000","$ 634,500"
END
grep -qF 'column 4: printed 152,000, but rows 10 to 12 add up to 125,000.' err

"$PROGRAM" "$(dirname "$0")/../examples/millbrook.csv" --out table.csv --items - > items.csv 2> err
diff - items.csv <<'END'
row,page,check,section 1,section 2,Account,2026 Actual,Requested,Approved
5,1,ok,Operating Budget,Police,Salaries,412300,431000,428500
6,1,ok,Operating Budget,Police,Cruiser replacement,,58000,54000
7,1,ok,Operating Budget,Police,Training and certification,12450,14000,
10,1,mismatch,Operating Budget,Highway,Snow and ice removal on town roads,96200,110000,105000
11,1,mismatch,Operating Budget,Highway,Paving under warrant article 12,,40000,40000
12,1,mismatch,Operating Budget,Highway,State reimbursement,-18000,-20000,-20000
END

printf 'page,x0,top,x1,bottom,text\n1,0,0,24,10,Fire\n' > words.csv
test "$("$PROGRAM" - < words.csv)" = Fire

code=0
"$PROGRAM" missing.csv 2> err || code=$?
test "$code" = 2
grep -q 'no such file or folder' err

# However the input and the output are named, the words are never overwritten, and another file is.
cp words.csv original.csv
ln -s words.csv soft.csv
ln words.csv hard.csv
for input in words.csv soft.csv hard.csv /dev/stdin -; do
  for out in words.csv "$PWD/words.csv" soft.csv hard.csv; do
    code=0
    "$PROGRAM" "$input" --out "$out" < words.csv 2> err || code=$?
    cmp "$out" original.csv
    test "$code" = 2
  done

  cp original.csv table.csv
  "$PROGRAM" "$input" --out table.csv < words.csv 2> err
  test "$(cat table.csv)" = Fire
done

# Nor does the list overwrite the words or the table, even a table that isn't there yet.
refused() {
  code=0
  "$PROGRAM" "$@" 2> err || code=$?
  test "$code" = 2
  grep -q -e --items err
  cmp words.csv original.csv
  test ! -s new.csv
}

ln -s new.csv dangling.csv
ln -s . here
for name in words.csv "$PWD/words.csv" soft.csv hard.csv; do
  refused words.csv --out new.csv --items "$name"
  refused - --out new.csv --items "$name" < words.csv
done
for name in "$PWD/new.csv" here/new.csv dangling.csv; do
  refused words.csv --out new.csv --items "$name"
  refused words.csv --out "$name" --items new.csv
done
test ! -e new.csv

ln table.csv same.csv
refused words.csv --out table.csv --items same.csv
refused words.csv --out new.csv --items - >> words.csv
refused words.csv --items new.csv > new.csv
refused words.csv --items /dev/stdout > new.csv
refused words.csv --out /dev/stdout --items - > new.csv
refused words.csv --out new.csv --items - > new.csv

"$PROGRAM" words.csv --items list.csv > new.csv 2> err
test "$(cat new.csv)" = Fire
test "$("$PROGRAM" words.csv --out new.csv --items - 2> err)" = "$(cat list.csv)"
