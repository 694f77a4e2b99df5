#!/bin/sh
# Checks logcut's arguments, and how it finds a line's code and its source.
. test/helpers/common.sh

compile logcut

check_refused() {
  status=0
  "$work/logcut" "$@" < /dev/null 2> "$work/usage.txt" || status=$?
  check "the status of logcut $*" "$status" 2
  grep -q '^usage: ' "$work/usage.txt" || fail "logcut $* doesn't print its usage"
}

for budget in 511 -1 600x 99999999999999999999; do check_refused "$budget"; done
check_refused 512 ''
check_refused 512 worker= more

# Takes a file in test/expected and logcut's arguments, and compares the excerpt of its input with that file.
check_excerpt() {
  expected=test/expected/$1
  shift
  run logcut "$@" > "$work/excerpt.txt"
  diff "$expected" "$work/excerpt.txt" || fail "the excerpt isn't $expected"
}

# Prints the log that such a file shows whole.
log_of() { sed -e 1d -e 's/^[^:]*: //' "test/expected/$1"; }

check_excerpt empty.txt 512 < /dev/null
hosts/c/sample_log.sh | check_excerpt sample_512.txt 512

# A date isn't a code, the start of a hex id isn't a source, and an error needs no code.
log_of dates_and_ids.txt | check_excerpt dates_and_ids.txt 512 req=

# The tag is found inside a longer word, and so is an ERROR that has a code.
log_of inside_words.txt | check_excerpt inside_words.txt 512 id=

# Takes a line and perhaps a tag, and prints the line's row.
row_of() {
  line=$1
  shift
  echo "$line" | run logcut 1000000 "$@" | sed 1d
}

check 'a row with a source and a code' "$(row_of 'ERROR 28 in w7' w)" '1 @7! error 28: ERROR 28 in w7'
check 'a row with no tag' "$(row_of 'worker=12 accepted')" '1: worker=12 accepted'

# Takes a line, and its code or "none".
check_code() {
  check "the code of '$1'" "$(row_of "$1" | sed -e 's/^1: .*/none/' -e 's/^1! error \([^:]*\):.*/\1/')" "$2"
}

# A line's code is the first whole number that follows an ERROR, whatever is around it.
for before in '' '10:00 ' 'ERROR ' 'ERROR: 5 ' 'ERROR a, ERROR b, ' 'ERROR 99999999999999999999 ' \
  'ERROR 1.5 ERROR 0x ERROR 0x1g '; do
  case $before in ERROR*) check_code "$before" 0 ;; *) check_code "$before" none ;; esac
  for code in 0=0 28=28 -5=-5 010=10 0x1f=31 -0x10=-16 ' 0X80070005=2147942405'; do
    for after in '' ': failed' ' after ERROR 7'; do
      check_code "${before}ERROR ${code%=*}$after" "${code#*=}"
    done
  done
done

check_code 'ERROR in the journal: ERROR 28 no space' 28
check_code 'ERROR 0x1f' 31
check_code '0ERROR ERROR9' none
check_code 'ERRORS ERROR' 0

# Takes a line, a tag, and the line's source or "none".
check_source() {
  check "the source of '$1' with the tag '$2'" \
    "$(row_of "$1" "$2" | sed -e 's/^1[:!].*/none/' -e 's/^1 @\([^:!]*\).*/\1/')" "$3"
}

check_source 'worker=12 accepted' worker= 12
check_source 'worker=main worker=99999999999999999999 worker=-0x10 worker=3' worker= -16
check_source 'worker=main accepted 12' worker= none
check_source 'worker=' worker= none
check_source '===5' == 5
check_source 'pid=40 id=7 accepted' ' id=' 7

# Fills in the format $1 with each byte but NUL, LF and the digits. Between its number and its colon, the
# line's row must have $3 if the byte matches $2, and $4 if not. Two letters in front stop it folding.
check_each_byte() {
  LC_ALL=C awk -v format="$1" -v set="$2" -v inside="$3" -v outside="$4" -v expected="$work/expected.txt" 'BEGIN {
    for (byte = 1; byte < 256; byte++) {
      char = sprintf("%c", byte)
      if (char ~ /[\n0-9]/) continue
      printf "%c%c " format "\n", 103 + int(byte / 16), 103 + byte % 16, char
      print (char ~ set ? inside : outside) > expected
    }
  }' | run logcut 1000000 id= | sed -e 1d -e 's/^[0-9]*\([^:]*\):.*/\1/' > "$work/found.txt"
  diff "$work/expected.txt" "$work/found.txt" || fail "wrong rows for '$1'"
}

# Whatever follows a number, it counts unless it's a part of something longer.
check_each_byte 'ERROR 7%s' '[a-zA-Z]' '! error 0' '! error 7'
check_each_byte 'ERROR 7%s1 ERROR 8' '[-:./a-zA-Z]' '! error 8' '! error 7'
check_each_byte 'id=7%s' '[a-zA-Z]' '' ' @7'
check_each_byte 'id=7%s1 id=8' '[-:./a-zA-Z]' ' @8' ' @7'

# Whatever is beside an ERROR with no code, it's an error unless it's a part of a longer word.
check_each_byte '%sERROR' '[_a-zA-Z]' '' '! error 0'
check_each_byte 'ERROR%s' '[_a-zA-Z]' '' '! error 0'
