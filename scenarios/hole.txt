# Play this with --filter-bits 2, which makes Ann's filter conceal Bob's first comment.
maintainers ann bob

open ann crash Crash on empty input
sync bob ann

# The history branches.
comment ann crash I can reproduce it.
comment ann crash It needs a test.
open ann docs Document the parser
comment bob crash It started in 1.3.
comment bob crash The parser reads past the end.
close bob crash

# Bob's later events arrive, and stay hidden.
call ann bob
wait 90
show ann

# Ann chases the hole.
wait
