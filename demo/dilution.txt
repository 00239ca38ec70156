# Dilutes eight samples in two steps. Tray 1 has buffer in column 1, and the samples in column 2.
empty 2

1:A1 -> 2:A1 270  # buffer
1:A1 -> 2:A2 270
1:A2 -> 2:A1 30   # 1 in 10
2:A1 -> 2:A2 30   # 1 in 100

1:B1 -> 2:B1 270  # buffer
1:B1 -> 2:B2 270
1:B2 -> 2:B1 30   # 1 in 10
2:B1 -> 2:B2 30   # 1 in 100

1:C1 -> 2:C1 270  # buffer
1:C1 -> 2:C2 270
1:C2 -> 2:C1 30   # 1 in 10
2:C1 -> 2:C2 30   # 1 in 100

1:D1 -> 2:D1 270  # buffer
1:D1 -> 2:D2 270
1:D2 -> 2:D1 30   # 1 in 10
2:D1 -> 2:D2 30   # 1 in 100

1:E1 -> 2:E1 270  # buffer
1:E1 -> 2:E2 270
1:E2 -> 2:E1 30   # 1 in 10
2:E1 -> 2:E2 30   # 1 in 100

1:F1 -> 2:F1 270  # buffer
1:F1 -> 2:F2 270
1:F2 -> 2:F1 30   # 1 in 10
2:F1 -> 2:F2 30   # 1 in 100

1:G1 -> 2:G1 270  # buffer
1:G1 -> 2:G2 270
1:G2 -> 2:G1 30   # 1 in 10
2:G1 -> 2:G2 30   # 1 in 100

1:H1 -> 2:H1 270  # buffer
1:H1 -> 2:H2 270
1:H2 -> 2:H1 30   # 1 in 10
2:H1 -> 2:H2 30   # 1 in 100
