#!/bin/sh
# Whatever a long job's value per cycle does, finishing its stages one by one with a submission after
# each has to take work in proportion to their number, and about as much as if it fell. The work is
# counted and not timed, so a busy machine makes no difference.
set -eu

count=4000

# These are percentages. Four times the jobs make a deeper tree, so even a falling rate takes 460.
most_growth=500
most_share=125

try() { stet eval bench/long_job.stet "$@"; }
names() { try "$1.all.map(case => case.name).join(\" \")" | sed -n 's/.*=> "\(.*\)"$/\1/p' | grep .; }
work() {
  try --cost "run(:$1, :$2, $3).value > 0" | tr '\n' ' ' |
    sed -n 's/.*=> true .* \([0-9][0-9]*\) units of work.*/\1/p' | grep .
}

companies=$(names Company)
shapes=$(names Shape)
status=0
for company in $companies; do
  quick=$(work falling "$company" $((4 * count)))
  for shape in $shapes; do
    small=$(work "$shape" "$company" $count)
    large=$(work "$shape" "$company" $((4 * count)))
    growth=$((100 * large / small))
    share=$((100 * large / quick))
    if [ $growth -gt $most_growth ] || [ $share -gt $most_share ]; then
      echo "$shape, $company: the work grew to $growth%, and is $share% of a falling rate's"
      status=1
    fi
  done
done

exit $status
