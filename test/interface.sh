#!/bin/sh
# Checks the rules that no claim can state, since they're about which calls the package offers. It
# asks the compiler for those, so a new one is checked as soon as it's public.
set -eu

# All that a user can see, with a line for each declaration.
interface=$(
  for module in $(grep -l '^pub module' ./*.stet); do stet doc "$module"; done |
    sed -n -e 's|  //.*||' -e 's/ require .*//' -e '/^pub /p'
)

status=0

refuse() {
  printf '%s\n  %s\n' "$1" "$2" >&2
  status=1
}

matches() { printf '%s\n' "$1" | grep -Eq "$2"; }

# Only `Heaps.new` makes a Heaps, and its claim says that the tag is the one that it was given. Only
# methods change one, and the claims on `every pub method` cover those.
check_use_of_heaps() {
  case $1 in
    'pub unique type Heaps '*) ;;
    'pub fn Heaps.new('*)
      matches "$1" '\<tag: Tag[,)]' || refuse "$1" "It has to take a tag, with no default."
      ;;
    *)
      if matches "${1#pub fn Heaps.}" '\<Heaps\>'; then
        refuse "$1" "Only Heaps.new may make a Heaps, and only its methods may use one, as self."
      fi
      ;;
  esac
}

matches "$interface" '^pub fn Heaps\.new\(' || refuse "$interface" "This should list Heaps.new."

while read -r declaration; do
  check_use_of_heaps "$declaration"
done <<END
$interface
END

exit $status
