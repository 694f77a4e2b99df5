#!/bin/sh
# Builds the library for C, and runs the C programs against it. It runs in the package's folder.
set -eu

stet build --lib c logkeeper.stet -o dist/c

compile() {
  cc -O2 -Wall -Wextra -Werror -iquote dist/c "hosts/c/$1.c" dist/c/liblogkeeper.a -pthread -o "dist/$1"
}

compile test_api
dist/test_api

compile test_memory
dist/test_memory

compile logcut
hosts/c/sample_log.sh | dist/logcut 512 > dist/sample_512.txt
diff test/expected/sample_512.txt dist/sample_512.txt

# A date isn't a code, the start of a hex id isn't a source, and an error needs no code.
sed -e 1d -e 's/^[^:]*: //' test/expected/dates_and_ids.txt | dist/logcut 512 req= > dist/dates_and_ids.txt
diff test/expected/dates_and_ids.txt dist/dates_and_ids.txt

# Prints the code that logcut finds in each line of its input, or "none".
codes() { dist/logcut 1000000 | sed -e 1d -e 's/^[0-9]*: .*/none/' -e 's/^[0-9]*! error \([^:]*\):.*/\1/'; }

# A line's code is the first whole number that follows an ERROR, whatever is around it.
for before in '' '10:00 ' 'ERROR ' 'ERROR: 5 ' 'ERROR a, ERROR b, ' 'ERROR 99999999999999999999 ' \
  'ERROR 1.5 ERROR 0x ERROR 0x1g '; do
  case $before in ERROR*) alone=0 ;; *) alone=none ;; esac
  [ "$(echo "$before" | codes)" = $alone ]
  for code in 0=0 28=28 -5=-5 010=10 0x1f=31 -0x10=-16 ' 0X80070005=2147942405'; do
    for after in '' ': failed' ' after ERROR 7'; do
      line="${before}ERROR ${code%=*}$after"
      [ "$(echo "$line" | codes)" = "${code#*=}" ] || { echo "wrong code for: $line" >&2; exit 1; }
    done
  done
done

[ "$(echo 'ERROR in the journal: ERROR 28 no space' | codes)" = 28 ]
[ "$(echo 'ERROR 0x1f' | codes)" = 31 ]

for budget in 511 -1 600x 99999999999999999999; do
  status=0
  dist/logcut "$budget" < /dev/null 2> /dev/null || status=$?
  [ "$status" = 2 ]
done

# Prints the source that logcut finds in a line with a tag, or "none".
source_of() { echo "$1" | dist/logcut 512 "$2" | sed -e 1d -e 's/^1[:!].*/none/' -e 's/^1 @\([^:!]*\).*/\1/'; }

[ "$(source_of 'worker=12 accepted' worker=)" = 12 ]
[ "$(source_of 'worker=main worker=99999999999999999999 worker=-0x10 worker=3' worker=)" = -16 ]
[ "$(source_of 'worker=main accepted 12' worker=)" = none ]
[ "$(source_of 'worker=' worker=)" = none ]
[ "$(source_of '===5' ==)" = 5 ]
[ "$(echo 'ERROR 28 in w7' | dist/logcut 512 w | sed 1d)" = '1 @7! error 28: ERROR 28 in w7' ]
[ "$(echo 'worker=12 accepted' | dist/logcut 512 | sed 1d)" = '1: worker=12 accepted' ]

# Fills in the format $1 with each byte but NUL, LF and the digits. Between its number and its colon, the
# line's row must have $3 if the byte matches $2, and $4 if not. Two letters in front stop it folding.
check_each_byte() {
  LC_ALL=C awk -v format="$1" -v set="$2" -v inside="$3" -v outside="$4" 'BEGIN {
    for (byte = 1; byte < 256; byte++) {
      char = sprintf("%c", byte)
      if (char ~ /[\n0-9]/) continue
      printf "%c%c " format "\n", 103 + int(byte / 16), 103 + byte % 16, char
      print (char ~ set ? inside : outside) > "dist/expected.txt"
    }
  }' | dist/logcut 1000000 id= | sed -e 1d -e 's/^[0-9]*\([^:]*\):.*/\1/' > dist/found.txt
  diff dist/expected.txt dist/found.txt > /dev/null || { echo "wrong rows for: $1" >&2; exit 1; }
}

# Whatever follows a number, it counts unless it's a part of something longer.
check_each_byte 'ERROR 7%s' '[a-zA-Z]' '! error 0' '! error 7'
check_each_byte 'ERROR 7%s1 ERROR 8' '[-:./a-zA-Z]' '! error 8' '! error 7'
check_each_byte 'id=7%s' '[a-zA-Z]' '' ' @7'
check_each_byte 'id=7%s1 id=8' '[-:./a-zA-Z]' ' @8' ' @7'

# Whatever is beside an ERROR with no code, it's an error unless it's a part of a longer word.
check_each_byte '%sERROR' '[_a-zA-Z]' '' '! error 0'
check_each_byte 'ERROR%s' '[_a-zA-Z]' '' '! error 0'
[ "$(echo '0ERROR ERROR9' | codes)" = none ]
[ "$(echo 'ERRORS ERROR' | codes)" = 0 ]

gets_usage() {
  status=0
  dist/logcut "$@" < /dev/null 2> dist/usage.txt || status=$?
  [ "$status" = 2 ] && grep -q '^usage: ' dist/usage.txt
}

gets_usage 512 ''
gets_usage 512 worker= more

# A line of 100 MB, with no newline.
head -c 100000000 /dev/zero | dist/logcut 512 > dist/long_line.txt
grep -qF ' [+99999968 bytes]' dist/long_line.txt

# A failure keeps its lead-up between a flood of codes and two million lines that don't fold.
awk 'BEGIN {
  for (line = 1; line <= 2000000; line++) {
    if (line <= 100000) print "ERROR " line + 1000 " bad key"
    else if (line == 200000) print "ERROR 28 no space"
    else printf "request %c%c\n", 103 + line % 20, 103 + line % 19
  }
}' | dist/logcut 1000000 > dist/flood.txt
grep -q '^\[too many error codes' dist/flood.txt
[ "$(grep -cE '^(1999[89][0-9]|20000[0-3])[:!]' dist/flood.txt)" = 24 ]

# So does a burst of two million errors that don't fold, from a worker or from no source.
for worker in '' 'worker=7 '; do
  awk -v worker="$worker" 'BEGIN {
    for (line = 1; line <= 2200000; line++) {
      if (line <= 100000) print "ERROR " line + 1000 " bad key"
      else printf "%s%s %c%c\n", worker, line <= 200000 ? "request" : "ERROR 28", 103 + line % 20, 103 + line % 19
    }
  }' | dist/logcut 1000000 worker= > dist/burst.txt
  [ "$(grep -cE '^(19998[1-9]|19999[0-9]|200000|2200000)[ :!]' dist/burst.txt)" = 21 ]
done

# A worker keeps its lead-up while 255 others log two million lines.
awk 'BEGIN {
  for (line = 1; line <= 2000000; line++) {
    worker = line <= 2000 && line % 100 == 0 ? 0 : 1 + line % 255
    printf "worker=%d request %c%c\n", worker, 103 + line % 20, 103 + line % 19
  }
  print "worker=0 ERROR 110 timed out"
}' | dist/logcut 1000000 worker= > dist/stall.txt
[ "$(grep -c '^[0-9]* @0[:!]' dist/stall.txt)" = 21 ]

compile load
for kind in chatter cycles errors codes tiny workers requests unended reused; do
  dist/load "$kind" 2000000 65536
done
dist/load binary 100000 65536

# Even if every line is a start-up line, the first is shown, and memory keeps to the same limits.
for kind in chatter codes tiny requests; do
  dist/load "$kind" 1000000 65536 $((1 << 56))
done
