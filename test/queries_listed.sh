#!/bin/sh
# Fails if src/privacy.stet leaves out a query, since nothing would then prove that it keeps secrets.
cd "$(dirname "$0")/../src" || exit

without_state=" account.is_organizer account.is_admin people.list "
queries=$(grep -o '^export query [a-z0-9_]*' *.stet | sed 's/stet:export query //')
[ -n "$queries" ] || { echo "No queries were found."; exit 1; }

status=0
for query in $queries; do
  case $without_state in *" $query "*) continue ;; esac
  grep -qF "db => $query(" privacy.stet || { echo "Add $query to src/privacy.stet."; status=1; }
done
exit $status
