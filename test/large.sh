#!/bin/sh
# Runs every command on lists the size of the Internet's routing table: a million IPv4 prefixes and
# 200,000 IPv6 ones. The lists follow a formula, so awk can say what each answer has to be.
set -eu

# The nth /24 and the nth /48. Both multipliers are odd, so they scatter without repeating.
formulas='
  function v4(n) { n = n * 7919 % 16777216; return int(n / 65536) "." int(n / 256) % 256 "." n % 256 }
  function v6(n) { n = n * 104729 % 268435456; return sprintf("2a00:%x:%x", int(n / 65536), n % 65536) }
  function site(n) { return "s" n % 199 }
  function region(n) { return "r" n % 17 }
'

awk "$formulas"'BEGIN {
  print "prefix,site,region"
  for (n = 0; n < 1000000; n++) print v4(n) ".0/24," site(n) "," region(n)
  for (n = 0; n < 200000; n++) print v6(n) "::/48," site(n) "," region(n)
}' > geo.csv

# The new edition moves half of every tenth IPv4 block, and one address of every hundredth IPv6 one.
awk "$formulas"'BEGIN {
  print "prefix,site"
  for (n = 0; n < 1000000; n += 10) print v4(n) ".128/25,spare"
  for (n = 0; n < 200000; n += 100) print v6(n) "::1,spare"
}' > overrides.csv

awk "$formulas"'BEGIN {
  print "address,site,region"
  for (n = 0; n < 1000000; n++) print v4(n) ".200," (n % 10 ? site(n) : "spare") "," region(n)
  for (n = 0; n < 200000; n++) print v6(n) "::1," (n % 100 ? site(n) : "spare") "," region(n)
}' > expected

"$PROGRAM" build -o old.map geo.csv
"$PROGRAM" build -o new.map overrides.csv geo.csv
"$PROGRAM" validate new.map

sed '1d; s/,.*//' expected | "$PROGRAM" lookup new.map > answers
cmp expected answers

code=0
"$PROGRAM" diff old.map new.map > changes 2> summary || code=$?
[ "$code" = 1 ]
[ "$(wc -l < changes)" -eq 102001 ]
echo '102,000 blocks changed: 12800000 IPv4 and 2000 IPv6 addresses' | cmp - summary
