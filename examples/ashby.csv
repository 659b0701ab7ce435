page,x0,top,x1,bottom,text
1,0,14,36,24,Report
1,42,14,54,24,of
1,60,14,78,24,the
1,84,14,120,24,Select
1,126,14,156,24,Board
1,0,28,18,38,The
1,24,28,54,38,board
1,60,28,78,38,met
1,84,28,114,38,often
1,120,28,144,38,this
1,150,28,174,38,year
1,180,28,198,38,and
1,204,28,240,38,thanks
1,246,28,264,38,all
1,270,28,288,38,who
1,294,28,336,38,served.
2,0,14,42,24,Account
2,120,14,156,24,FY2026
2,180,14,216,24,FY2027
2,0,28,36,38,Police
2,12,42,60,52,Salaries
2,120,42,156,52,"40,000"
2,180,42,216,52,"42,000"
2,12,56,36,66,Fuel
2,126,56,156,66,"5,000"
2,186,56,216,66,"6,000"
2,0,70,30,80,Total
2,36,70,72,80,Police
2,120,70,156,80,"45,000"
2,180,70,216,80,"48,000"
2,0,84,42,94,Highway
2,12,98,48,108,Paving
2,120,98,156,108,"20,000"
2,180,98,216,108,"25,000"
3,0,14,42,24,Account
3,120,14,156,24,FY2026
3,180,14,216,24,FY2027
3,12,28,36,38,Salt
3,126,28,156,38,"3,000"
3,186,28,216,38,"4,000"
3,12,42,36,52,Sand
3,186,42,216,52,"1,500"
3,0,56,30,66,Total
3,36,56,78,66,Highway
3,120,56,156,66,"23,000"
3,180,56,216,66,"30,500"
4,0,14,24,24,Fund
4,48,14,84,24,Opened
4,102,14,156,24,Principal
4,174,14,210,24,Income
4,228,14,258,24,Spent
4,276,14,318,24,Balance
4,0,28,24,38,Poor
4,60,28,84,38,1884
4,126,28,156,38,"9,000"
4,192,28,210,38,300
4,240,28,258,38,100
4,288,28,318,38,"9,200"
4,0,42,36,52,School
4,60,42,84,52,1902
4,126,42,156,52,"4,000"
4,192,42,210,52,150
4,246,42,258,52,50
4,288,42,318,52,"4,100"
