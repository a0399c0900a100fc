# What the scripts share. Each starts in an empty folder, with the built program in $PROGRAM.
# This file has no #! line, so that it isn't run as a test.

# The seconds that each command may take. A script may set it, and 0 means no limit.
time_limit=0

# start NAME makes a database, which the commands after it use.
start() { db=$1; echo "$db"; fewest init > /dev/null; }

fewest() { timeout "$time_limit" "$PROGRAM" "$db" "$@"; }

# csv HEADER AWK-PROGRAM prints a CSV file.
csv() { echo "$1"; awk "BEGIN { $2 }"; }

# load TABLE HEADER AWK-PROGRAM
load() { csv "$2" "$3" | fewest load "$1" - > /dev/null; }

# finds COUNT saves README.md's `conflicts`, and checks how many rows it returns.
finds() {
  fewest define 'conflicts(person, purchase) if assigned(person, role) and may_order(role, purchase)
    and may_approve(boss, purchase) and delegated*(boss, person)' > /dev/null
  test "$(fewest run conflicts | sed 1d | wc -l)" -eq "$1"
}
