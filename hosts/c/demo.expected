Truck 50 is booked to York
Chute 1 now serves Leeds
Tip tray 1 into chute 0
Tip tray 3 into chute 0
Tip tray 0 into chute 1
Cage 1 for York: JD02 JD04
It joins truck 50
JD08 is readdressed to Hull
Chute 1 now serves Hull
Cage 2 for Leeds: JD01
It's on no manifest
Tip tray 5 into chute 1
Tip tray 6 into chute 1
Tray 2 goes around again: its label is unread
Tip tray 7 into chute 1
Tray 4 goes around again: it has found no cage
Tip tray 4 into chute 0
Tip tray 2 into manual handling
Cut-off for truck 50 to York
It takes the cage at chute 0
Cage 3 for York: JD05
It joins truck 50
Truck 50 leaves for York: cage 1 (2 listed) cage 3 (1 listed)
Cage 5 for York: empty
Cage 4 for Hull: JD06 JD07 JD08
It's on no manifest
