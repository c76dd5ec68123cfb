#!/bin/sh
# Fails if a query has no proof in src/secrecy.stet. Without one, it could give away a sealed
# estimate, since any code can compare a private row with a guess.
cd "$(dirname "$0")/.." || exit

# These aren't given the State, so a proof has nothing to swap. src/access.tests covers them.
exempt=" account.is_admin account.is_chair people.list "

queries=$(grep -o '^export query [a-z0-9_]*' src/*.stet | sed 's|^src/||; s|\.stet:export query |.|')
[ -n "$queries" ] || { echo "no queries were found"; exit 1; }

status=0
for query in $queries; do
  case "$exempt" in *" $query "*) continue ;; esac
  if ! grep -qF "after = outcome(() => $query(" src/secrecy.stet; then
    echo "$query has no proof in src/secrecy.stet"
    status=1
  fi
done

exit $status
