#!/bin/sh
# Whatever --save names, and wherever standard output goes, the manual isn't lost.
set -eu

"$PROGRAM" --save saved > manual
echo 'an older text' > older
ln -s m soft
ln -s soft softer
ln -s . here

# Each of these leads to m. The run is refused, and leaves m as the shell did.
for name in m ./m "$PWD/m" "/dev/..$PWD/m" here/m soft softer hard; do
  for redirect in '>' '>>' '1<>'; do
    echo "--save $name $redirect m"
    cp older m
    ln -f m hard
    code=0
    eval '"$PROGRAM" --save "$name" 2> err' "$redirect m" || code=$?
    test "$code" = 2
    if [ "$redirect" = '>' ]; then test ! -s m; else cmp m older; fi
    test m -ef hard
    grep -qF ": $name" err
  done
done

# A stream is written to and not replaced, so both texts arrive.
for name in /dev/stdout /dev/./stdout /dev/fd/1 /dev/stderr /dev/fd/3; do
  echo "--save $name"
  "$PROGRAM" --save $name > m 2>&1 3>&1
  cat saved manual | cmp - m
  cp older m
  "$PROGRAM" --save $name >> m 2>&1 3>&1
  cat older saved manual | cmp - m
  "$PROGRAM" --save $name 2>&1 3>&1 | cat > m
  cat saved manual | cmp - m
done

"$PROGRAM" --save /dev/null > /dev/null
