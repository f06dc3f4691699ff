#!/bin/sh
# Tries the built program, $PROGRAM, with the real clock and time zone. It runs in an empty folder.
set -eu

year=$(date +%Y)
cat > book.json <<END
{"kinds": [{"name": "crib", "max_age_years": 10}],
 "makers": [{"name": "M", "since": 1990, "date_codes": [{"pattern": "<YYYY>"}]}]}
END

screen() {
  echo "[{\"id\": \"a\", \"kind\": \"crib\", \"maker\": \"M\", \"date_code\": \"$1\"}]" |
    "$PROGRAM" book.json - > out && code=0 || code=$?
  if [ "$code $(head -n 1 out)" != "$2" ]; then
    echo "for $1, expected '$2', but got $code: $(cat out)"
    exit 1
  fi
}

screen $((year - 5)) '0 a: ACCEPTED'
screen $((year - 15)) '1 a: REFUSED'
screen $((year + 5)) '1 a: HELD'
