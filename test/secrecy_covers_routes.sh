#!/bin/sh
# The proofs in src/secrecy.stet name each route, so this fails if one has been left out.
cd "$(dirname "$0")/.." || exit

# These only shuffle a nest, and the proof is about the `save` that follows.
shufflers="dealing.deal swapping.swap"

for_accounts="account.my_name account.is_staff account.is_admin account.join account.sign_in
  account.change_password people.list people.invite people.withdraw people.set_role
  people.set_disabled reset.send_link reset.set_password"

status=0
for file in src/*.stet src/*/*.stet; do
  for name in $(sed -nE 's/^export (query|mutation) ([a-z0-9_]+).*/\2/p' "$file"); do
    route="$(basename "$file" .stet).$name"
    echo "$shufflers $for_accounts" | grep -qwF "$route" && continue
    grep -qF "$route(" src/secrecy.stet && continue
    echo "Nothing proves that $route keeps hands secret. Add it to src/secrecy.stet."
    status=1
  done
done

exit $status
