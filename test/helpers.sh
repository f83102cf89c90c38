# What the scripts in this folder share. It has no #! line, so it isn't run as a test.

# for_each FIRST LAST TEXT prints TEXT for each number in that range, with the number in place of &.
for_each() { seq "$1" "$2" | sed "s/.*/$3/"; }

# repeat COUNT TEXT does the same, counting from 1.
repeat() { for_each 1 "$1" "$2"; }
