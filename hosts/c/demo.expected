Chute 1 now serves Leeds
Tip tray 1 into chute 0
Tip tray 3 into chute 0
Tip tray 0 into chute 1
Cage 1 for York: JD02 JD04
JD08 is readdressed to Hull
Chute 1 now serves Hull
Cage 2 for Leeds: JD01
Tip tray 5 into chute 1
Tip tray 6 into chute 1
Tray 2 goes around again: its label is unread
Tip tray 7 into chute 1
Tray 4 goes around again: it has found no cage
Tip tray 4 into chute 0
Tip tray 2 into manual handling
Cage 3 for York: JD05
Cage 4 for Hull: JD06 JD07 JD08
