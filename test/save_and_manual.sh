#!/bin/sh
# Whatever --save names, and wherever standard output goes, the manual isn't lost.
set -eu

"$PROGRAM" --save saved > manual
echo 'an older text' > older
ln -s m soft
ln -s soft softer
ln -s . here

# Each of these leads to m. The run is refused, and leaves m as the shell did.
for name in m ./m "$PWD/m" "/dev/..$PWD/m" here/m soft softer hard; do
  for redirect in '>' '>>' '1<>'; do
    echo "--save $name $redirect m"
    cp older m
    ln -f m hard
    code=0
    eval '"$PROGRAM" --save "$name" 2> err' "$redirect m" || code=$?
    test "$code" = 2
    if [ "$redirect" = '>' ]; then test ! -s m; else cmp m older; fi
    test m -ef hard
    grep -qF ": $name" err
  done
done

# A stream is written to and not replaced, so both texts arrive.
for name in /dev/stdout /dev/./stdout /dev/fd/1 /dev/stderr /dev/fd/3; do
  echo "--save $name"
  "$PROGRAM" --save $name > m 2>&1 3>&1
  cat saved manual | cmp - m
  cp older m
  "$PROGRAM" --save $name >> m 2>&1 3>&1
  cat older saved manual | cmp - m
  "$PROGRAM" --save $name 2>&1 3>&1 | cat > m
  cat saved manual | cmp - m
done

# The saved robot comes first, and the manual after it is the usual one.
cat > top <<'END'
takes VOICE=1 WHEELS=3
state calm 0 0 0 0 0 VOICE=1:hum
state hum 0 0 0 1 0 WHEELS=3:spin
state spin 0 0 3 1 1 VOICE=1:calm
END
cat - "$(dirname "$0")/../src/golden/top_manual.txt" > both <<'END'
# Exact if the robot has at most 4 states.
takes WHEELS=3 VOICE=1
state 0 0 0 0 0 0 VOICE=1:1
state 1 0 0 0 1 0 WHEELS=3:2
state 2 0 0 3 1 1 VOICE=1:0
END
"$PROGRAM" --robot top --walks 0 --depth 1 --save /dev/stdout > m
cmp both m

"$PROGRAM" --save /dev/null > /dev/null
