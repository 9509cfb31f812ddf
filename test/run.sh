#!/bin/sh
# Tests the output and exit codes of the built program, $PROGRAM. It runs in an empty folder.
set -eu

cat > in <<END
farms alp village
carriers rosa
day 1
send photo from alp to village routine size 1000
round rosa
pass alp 60s drop 5s
pass village 60s
END

cat > expected <<END
Delivered: 0

Not delivered: 1
  photo: alp to village, routine, 1,000 bytes, posted on day 1
    missing 700 bytes: 300-999
END

"$PROGRAM" run in > out
diff expected out

code=0
echo "round nobody" | "$PROGRAM" run - 2> err || code=$?
test "$code" = 1
grep -q 'line 1' err

# A list of gaps that was cut short mustn't pass for a whole one.
if [ -w /dev/full ]; then
  code=0
  "$PROGRAM" run in > /dev/full 2> err || code=$?
  test "$code" = 3
  grep -q 'the output is incomplete' err
fi
