#!/bin/sh
# Checks the rules that no claim can state, since they're about which calls the package offers. It
# asks the compiler for those, so a new one is checked as soon as it's public.
set -eu

# All that a user can see, with a line for each declaration. Without -v, a long list is cut short.
interface=$(
  for module in $(grep -l '^pub module' ./*.stet); do stet doc "$module" -v; done |
    sed -e 's| *//.*||' -e 's/ {* *require .*//' -e '/^  claim /d' -e 's/^[a-z][a-z ]* fn /pub fn /' |
    awk '/^[^ }]/ { printf "\n%s", $0 } /^[ }]/ { printf "%s", $0 }'
)

status=0

refuse() {
  printf '%s\n  %s\n' "$1" "$2" >&2
  status=1
}

matches() { printf '%s\n' "$1" | grep -Eq "$2"; }

# Only `Heaps.new` makes a Heaps, and its claim says that the tag is the one that it was given. Only
# methods change one, and the claims on `every pub method` cover those.
check_use_of_heaps() {
  case $1 in
    'pub unique type Heaps '*) ;;
    'pub fn Heaps.new('*)
      matches "$1" '\<tag: Tag[,)]' || refuse "$1" "It has to take a tag, with no default."
      ;;
    *)
      if matches "${1#pub fn Heaps.}" '\<Heaps\>'; then
        refuse "$1" "Only Heaps.new may make a Heaps, and only its methods may use one, as self."
      fi
      ;;
  esac
}

# proved.stet has to make every call that could change a turn or give out a reference.
check_use_of_turns() {
  case $1 in
    'pub fn Heaps.turn<'* | 'pub fn Heaps.time_out<'*) ;;
    'pub type Turn = turns.Turn' | 'pub unique type Turn { … }') ;;
    *' is Equal' | *' is Shown') ;;
    *' is '*) refuse "$1" "A trait's methods aren't listed, so they could change a turn unseen." ;;
    *' fn '*)
      if only_reads_turn "$1"; then
        return
      elif ! is_made_by_proof "$1"; then
        refuse "$1" "The proof of a turn doesn't cover this. Add it to make_call, in proved.stet."
      elif matches "$1" ' = '; then
        refuse "$1" "With a default, make_call could leave the argument's other values unproved."
      fi
      ;;
    *) if matches "$1" '\<Turn\>'; then refuse "$1" "Only its calls may reach into a Turn."; fi ;;
  esac
}

# It edits nothing but a Heaps as self, lends no place, and has no Turn or reference in its result
# or a closure's parameters.
only_reads_turn() {
  ! matches "${1#pub fn Heaps.*(edit self}" \
    '\<edit\>|(->|fn\().*\<(Turn|Value|Record|Blob|Claim)\>'
}

is_made_by_proof() {
  name=${1#* fn }
  stet doc "${name%%[(<]*}" -v 2>&1 | grep -q ' in \./proved\.make_call$'
}

# If `stet doc` came to print these another way, the checks could pass without seeing anything.
for call in 'Heaps\.new\(' 'Turn\.set\(edit self'; do
  matches "$interface" "^pub fn $call" || refuse "$call" "stet doc should have listed this."
done

while read -r declaration; do
  check_use_of_heaps "$declaration"
  check_use_of_turns "$declaration"
done <<END
$interface
END

exit $status
