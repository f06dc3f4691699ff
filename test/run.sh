#!/bin/sh
# Tries the built program, $PROGRAM, with the real clock and time zone. It runs in an empty folder.
set -eu

year=$(date +%Y)
cat > book.json <<END
{"kinds": [{"name": "crib", "max_age_years": 10}],
 "makers": [{"name": "M", "since": 1990, "date_codes": [{"pattern": "<YYYY>"}]}]}
END

screen() {
  echo "[{\"id\": \"a\", \"kind\": \"crib\", \"maker\": \"M\", \"date_code\": \"$1\"}]" |
    "$PROGRAM" book.json - > out && code=0 || code=$?
  if [ "$code $(head -n 1 out)" != "$2" ]; then
    echo "for $1, expected '$2', but got $code: $(cat out)"
    exit 1
  fi
}

screen $((year - 5)) '0 a: ACCEPTED'
screen $((year - 15)) '1 a: REFUSED'
screen $((year + 5)) '1 a: HELD'

# A report that can't be written mustn't look like one that was.
example=$(dirname "$0")/../example
"$PROGRAM" "$example/book.json" "$example/items.json" --today 2027-01-08 > /dev/full 2> errors &&
  code=0 || code=$?
if [ "$code" != 3 ] || ! grep -q 'output was lost' errors; then
  echo "on a full disk, expected 3 and 'output was lost', but got $code: $(cat errors)"
  exit 1
fi
