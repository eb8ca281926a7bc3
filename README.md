# One Slice of Stone
A terminal game in which you explore a fossil egg, one cross section at a time.

    stet build && tmp/main
