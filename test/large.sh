#!/bin/sh
# Runs every command on lists the size of the Internet's routing table: a million IPv4 prefixes and
# 200,000 IPv6 ones. The lists follow a formula, so awk can say what each answer has to be.
set -eu

# The nth /24 and the nth /48. Both multipliers are odd, so they scatter without repeating.
formulas='
  function v4(n) { n = n * 7919 % 16777216; return int(n / 65536) "." int(n / 256) % 256 "." n % 256 }
  function v6(n) { n = n * 104729 % 268435456; return sprintf("2a00:%x:%x", int(n / 65536), n % 65536) }
  function site(n) { return "s" n % 199 }
  function region(n) { return "r" n % 17 }
'

awk "$formulas"'BEGIN {
  print "prefix,site,region"
  for (n = 0; n < 1000000; n++) print v4(n) ".0/24," site(n) "," region(n)
  for (n = 0; n < 200000; n++) print v6(n) "::/48," site(n) "," region(n)
}' > geo.csv

# The new edition moves half of every tenth IPv4 block, and one address of every hundredth IPv6 one.
awk "$formulas"'BEGIN {
  print "prefix,site"
  for (n = 0; n < 1000000; n += 10) print v4(n) ".128/25,spare"
  for (n = 0; n < 200000; n += 100) print v6(n) "::1,spare"
}' > overrides.csv

awk "$formulas"'BEGIN {
  print "address,site,region"
  for (n = 0; n < 1000000; n++) print v4(n) ".200," (n % 10 ? site(n) : "spare") "," region(n)
  for (n = 0; n < 200000; n++) print v6(n) "::1," (n % 100 ? site(n) : "spare") "," region(n)
}' > expected

"$PROGRAM" build -o old.map geo.csv
"$PROGRAM" build -o new.map overrides.csv geo.csv
"$PROGRAM" validate new.map

cp old.map edge.map
"$PROGRAM" build --keep last.map -o edge.map overrides.csv geo.csv
cmp last.map old.map
cmp edge.map new.map

sed '1d; s/,.*//' expected | "$PROGRAM" lookup new.map > answers
cmp expected answers

code=0
"$PROGRAM" diff old.map new.map > changes 2> summary || code=$?
[ "$code" = 1 ]
[ "$(wc -l < changes)" -eq 102001 ]
echo '102,000 blocks changed: 12800000 IPv4 and 2000 IPv6 addresses' | cmp - summary

# A million rows have the most requests that they can. Half of those in every tenth /24 move. Each
# row's first request comes from its first address, and its second from far past ::1, so no others do.
awk "$formulas"'BEGIN {
  print "prefix,requests"
  for (n = 0; n < 800000; n++) print v4(n) ".0/24,1000000000000000000"
  for (n = 0; n < 200000; n++) print v6(n) "::/48,1000000000000000000"
}' > traffic.csv

# These count in halves of a row, since awk's numbers are too small.
awk "$formulas"'function requests(halves) { return halves ? 5 * halves "00000000000000000" : 0 }
BEGIN {
  for (n = 0; n < 800000; n++) { before[site(n)] += 2; lost[site(n)] += n % 10 == 0 }
  for (n = 0; n < 200000; n++) before[site(n)] += 2
  for (s in before) {
    print s "," requests(before[s]) ",0," requests(lost[s]) "," requests(before[s] - lost[s]) ","
  }
  print "spare,0," requests(80000) ",0," requests(80000) ","
}' | LC_ALL=C sort > expected

"$PROGRAM" impact old.map new.map traffic.csv > sites 2> summary
sed 1d sites | cmp expected -
echo '40000000000000000000000 of 1000000000000000000000000 requests move' | cmp - summary

# A row for each minute of a day gives the same answer as one row with their total.
awk 'BEGIN {
  print "prefix,requests"
  for (n = 0; n < 1440; n++) print "::/0," 1000000 + n "\n0.0.0.0/0," 1000000 + n
}' > minutes.csv

total=$((1440 * 1000000 + 1439 * 1440 / 2))
printf '%s\n' prefix,requests "::/0,$total" "0.0.0.0/0,$total" > day.csv
"$PROGRAM" impact old.map new.map day.csv > expected
"$PROGRAM" impact old.map new.map minutes.csv | cmp expected -

# A million rows repeat a /48 that's split into 65,536 blocks, and a /24 that's split into 256.
awk 'BEGIN {
  print "prefix,site"
  for (n = 0; n < 65536; n++) printf "2a00:0:0:%x::/64,s%d\n", n, n % 2
  for (n = 0; n < 256; n++) print "10.0.0." n ",s" n % 2
}' > dense.csv

awk 'BEGIN {
  print "prefix,requests"
  for (n = 1; n <= 500000; n++) print "2a00::/48,65536\n10.0.0.0/24," 256 * n
}' > traffic.csv

"$PROGRAM" build -o dense.map dense.csv
"$PROGRAM" impact dense.map dense.map traffic.csv > sites
half=$((500000 * 32768 + 128 * 500000 * 500001 / 2))
sed 1d sites > rows
printf '%s\n' "s0,$half,0,0,$half," "s1,$half,0,0,$half," | cmp - rows
