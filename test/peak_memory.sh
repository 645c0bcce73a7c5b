#!/bin/sh
# The only check of real memory, which bench/memory.stet measures. It guards three promises:
# - Shortlists add at most a third to it, which is rule 9 of NOTES.md.
# - It's within what README.md says to allow.
# - A race that's kept takes little more than byte_count() says.
#
# The figures from 718328a, the last commit before shortlists, are from x86-64 Linux. With another
# allocator, they may have to be measured again at that commit.
set -eu

stet build bench/memory.stet -o tmp/memory
status=0

# Takes the program's arguments, and goes by the middle of three runs.
measure() {
  runs=$(tmp/memory "$@" && tmp/memory "$@" && tmp/memory "$@") || exit 1
  echo "$runs" | sort -n | sed -n 2p
}

# Takes a number of bytes, its limit, and what was measured.
judge() {
  if [ "$1" -gt "$2" ]; then
    echo "$3: took $1 bytes, and may take $2"
    status=1
  fi
}

# Takes a limit in bytes, and then the program's arguments.
check() {
  limit=$1
  shift
  measured=$(measure "$@")
  judge "$measured" "$limit" "$*"
}

# What README.md says to allow. It takes the program's arguments.
allowance() {
  per_runner=$(($1 > 65535 ? 40 : 30))
  extra=0
  if [ "$4" = spread ]; then extra=$((12 * $1 * $2)); fi
  echo $(($3 * (per_runner * $1 * ($2 + 1) + 2000 * $2) + extra + 5000000))
}

# The third. Each limit is a third more than those races took without shortlists.
check 390000000 100000 100 1 plain
for shape in plain reversing declining reversing_and_declining; do
  check 120000000 100000 30 1 $shape
done
check 56000000 65535 30 1 plain
check 702000000 100000 30 6 plain

# The third and the allowance. Gaps in the heap come and go with the size, so most of these were
# drawn at random. Each line starts with the bytes that bench/memory.stet measured at 718328a.
while read -r before runners mats races shape; do
  set -- "$runners" "$mats" "$races" "$shape"
  allowed=$(allowance "$@")
  check $((before * 4 / 3 < allowed ? before * 4 / 3 : allowed)) "$@"
done <<END
70672384 34 11951 4 scattered
105791488 35 17741 4 plain
61181952 37 39407 1 joining
49823744 128 20000 1 plain
88649728 210 5434 4 missing
73818112 368 10642 1 plain
83841024 432 17121 1 joining
47046656 493 5715 1 reversing_and_declining
123314176 609 10664 1 plain
67674112 692 8426 1 joining
98201600 1070 4341 1 reversing_and_declining
139153408 2303 2699 1 plain
98050048 2356 1863 1 plain
125562880 2829 1929 1 plain
135823360 6727 872 1 plain
61083648 39422 72 1 plain
122839040 41189 65 2 plain
84922368 43181 81 2 joining
105979904 53568 23 4 plain
169447424 57230 35 4 missing
122925056 58303 98 1 scattered
78221312 66834 36 1 plain
148889600 67366 69 1 plain
79704064 69259 71 1 joining
99811328 71230 44 1 missing
74838016 71406 32 1 plain
92364800 71877 36 2 live
67923968 75060 28 1 plain
99655680 77367 41 1 reversing_and_declining
55050240 79571 21 2 joining
129839104 91408 46 1 scattered
100667392 102964 33 1 missing
191893504 108749 60 1 plain
125456384 112125 19 2 plain
43692032 112845 13 1 plain
139501568 140387 31 1 plain
67588096 174193 20 1 joining
51986432 177231 15 1 joining
56815616 224130 2 4 scattered
148389888 238761 21 1 plain
54116352 259812 6 2 live
136851456 373505 12 1 missing
86036480 1217229 2 1 reversing_and_declining
43548672 1711480 1 1 plain
140275712 1901667 3 1 live
END

# The allowance alone. These are too small to compare with before, or came closest to the allowance.
while read -r runners mats races shape; do
  set -- "$runners" "$mats" "$races" "$shape"
  check "$(allowance "$@")" "$@"
done <<END
1 30000 1 plain
12 4 1 plain
500 400 1 missing
2145 4462 1 scattered
5199 1351 1 plain
50000 10 1 missing
65535 30 1 spread
1048577 5 1 scattered
1048577 5 1 spread
END

# A race that's kept. This takes what each of 12 more races adds to the first, which leaves out the
# room to build one. That may be a quarter more than byte_count(), and no more for each reading than
# the bytes that start the line.
while read -r per_reading runners mats shape; do
  counts=$(tmp/memory "$runners" "$mats" 1 "$shape" counts)
  counted=${counts% *} readings=${counts#* }
  first=$(measure "$runners" "$mats" 1 "$shape")
  all=$(measure "$runners" "$mats" 13 "$shape")
  each=$(((all - first) / 12))
  judge "$each" $((counted + counted / 4)) "each race of $runners $mats $shape, by its count"
  judge "$each" $((readings * per_reading)) "each race of $runners $mats $shape, by its readings"
done <<END
30 50000 10 city
30 50000 10 reversing
44 70000 10 reversing
END

exit $status
