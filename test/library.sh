#!/bin/sh
# Adds the library to a new project as README.md says, and runs the example there. It starts in an
# empty folder.
set -eu
project=$(cd "$(dirname "$0")/.." && pwd)

stet new . tool empty > /dev/null
stet add "$project/src" payroll/recovery > /dev/null
sed -e 's#^import /src/recovery#import payroll/recovery#' \
  -e 's#^import /src/#import payroll/recovery/#' "$project/examples/one_slip.stet" > src/main.stet

stet run src/main.stet > out
printf '2027-01-31 220.00\n2027-02-28 180.00\n' | diff - out
