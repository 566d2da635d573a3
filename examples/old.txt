[Budget]
A1 Item
B1 Months
C1 Monthly
D1 Yearly
A2 Rent
B2 12
C2 900
D2 =B2*C2
A3 Power
B3 12
C3 80
D3 =B3*C3
A4 Heating
B4 5
C4 140
D4 =B4*C4
A5 Costs
D5 =SUM(D2:D4)

[Summary]
A1 Income
B1 30000
A2 Tax
B2 =B1*0.2
A3 Left over
B3 =B1-B2-Budget!D5
