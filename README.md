# Newspaper Advertisement Stacker

A TCP console that stacks booked advertisements onto newspaper pages. Connect, and type `help`.

    stet build
    tmp/main --listen 127.0.0.1:7070 --data data
