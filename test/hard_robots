# Writes robots whose states nearly all read the same, and checks what it costs to learn them.
. "$(dirname "$0")/manuals"

# The twelve writes, for the awk programs below.
writes='BEGIN { split("EYES ARMS WHEELS VOICE", r); printf "takes"
  for (c = 0; c < 12; c++) printf " %s", w[c] = r[1 + c % 4] "=" int(c / 4) }'

# floor WIDTH HEIGHT wraps|walls. Four writes move it, and it dances on the square where it starts.
floor() {
  awk -v width="$1" -v height="$2" -v edge="$3" "$writes"'
    function along(at, size) {
      return edge == "wraps" ? (at + size) % size : at < 0 ? 0 : at == size ? at - 1 : at
    }
    function square(x, y) { return along(x, width) + along(y, height) * width }
    BEGIN {
      for (y = 0; y < height; y++) for (x = 0; x < width; x++)
        printf "\nstate %d %s %s:%d %s:%d %s:%d %s:%d", square(x, y),
          x + y ? "0 0 0 0 0" : "3 3 3 3 1", w[0], square(x + 1, y), w[1], square(x - 1, y),
          w[2], square(x, y + 1), w[3], square(x, y - 1)
      print ""
    }'
}

# cups LETTERS. Each of its first writes swaps two neighbors, and it dances when they're in order.
cups() {
  awk -v order="$1" "$writes"'
    BEGIN {
      n = 1; seen[q[0] = order] = 1
      for (i = 0; i < n; i++) {
        s = q[i]; printf "\nstate %s %s", s, i ? "0 0 0 0 0" : "3 3 3 3 1"
        for (c = 0; c < length(s) - 1; c++) {
          t = substr(s, 1, c) substr(s, c + 2, 1) substr(s, c + 1, 1) substr(s, c + 3)
          printf " %s:%s", w[c], t
          if (!seen[t]++) q[n++] = t
        }
      }
      print ""
    }'
}

# lock LENGTH SEED resets|ignores|slips|jams. The last word is what it does on a wrong write, where
# one that slips loses one right write. The writes that open it go in ./code.
lock() {
  awk -v n="$1" -v x="$2" -v wrong="$3" "$writes"'
    BEGIN {
      for (s = 0; s < n; s++) {
        x = x * 75 % 65537; k = x % 12; printf "%s ", w[k] > "code"
        back = wrong == "ignores" ? s : wrong == "slips" ? s - (s > 0) : wrong == "jams" ? n + 1 : 0
        printf "\nstate s%d 0 0 0 0 0", s
        for (c = 0; c < 12; c++) printf " %s:s%d", w[c], c == k ? s + 1 : back
      }
      print "\nstate s" n " 3 3 3 3 1"
      if (wrong == "jams") print "state s" n + 1 " 0 0 0 0 0"
    }'
}

# Fails unless no sequence tells the robots in two files apart.
behave_alike() {
  awk '
    FNR == 1 { file++ }
    $1 == "takes" { count = split($0, taken) }
    $1 == "state" {
      if (!(file in first)) first[file] = $2
      reads[file, $2] = $3 " " $4 " " $5 " " $6 " " $7
      for (i = 8; i <= NF; i++) { split($i, move, ":"); target[file, $2, move[1]] = move[2] }
    }
    function after(f, s, write) { return (f, s, write) in target ? target[f, s, write] : s }
    END {
      n = 1; a[0] = first[1]; b[0] = first[2]
      for (i = 0; i < n; i++) {
        if (reads[1, a[i]] != reads[2, b[i]]) exit 1
        for (c = 2; c <= count; c++) {
          a[n] = after(1, a[i], taken[c]); b[n] = after(2, b[i], taken[c])
          if (!seen[a[n], b[n]]++) n++
        }
      }
    }' "$1" "$2"
}

# learns SECONDS GB [OPTION...]. The robot in ./robot has to be learned exactly, within those limits.
# Nearly all the memory goes on observations, at about 20 bytes each, so they're counted in its place.
learns() {
  seconds=$1 gigabytes=$2
  shift 2
  timeout "$seconds" "$PROGRAM" --robot robot --save learned "$@" > manual ||
    { echo "no manual within $seconds s"; exit 1; }
  observations=$(sed -n 's/.*reproduce all \(.*\) observations.*/\1/p' manual | tr -d ,)
  test "$observations" -le $((gigabytes * 45000000)) ||
    { echo "$observations observations don't fit in $gigabytes GB"; exit 1; }
  grep -q "found $(grep -c '^state' robot) states" manual
  behave_alike robot learned
  dance=$(dance_in manual)
  "$PROGRAM" --robot robot --replay "$dance" | tail -n 1 | grep -q DANCING
}
