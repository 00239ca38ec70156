empty 2           # Tray 2 starts empty.

1:A1 -> 2:A1 270  # 270 µl of buffer, from well A1 of tray 1 to well A1 of tray 2
1:A2 -> 2:A1 30   # and then a sample
1:B1 -> 2:B1 270  # the same in row B
1:B2 -> 2:B1 30
