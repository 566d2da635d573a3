[Budget]
A1 Item
B1 Monthly
C1 Months
D1 Yearly
A2 Rent
B2 950
C2 12
D2 =C2*B2
A3 Power
B3 80
C3 12
D3 900
A4 Heating
B4 140
C4 5
D4 =C4*B4
A5 Insurance
D5 420
A6 Costs
D6 =SUM(D2:D4)

[Summary]
A1 Income
B1 30000
A2 Tax
B2 =B1*0.25
A3 Left over
B3 =B1-B2-Budget!D6
