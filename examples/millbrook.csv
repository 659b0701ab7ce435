page,x0,top,x1,bottom,text
1,180,72,204,82,TOWN
1,210,72,222,82,OF
1,228,72,282,82,MILLBROOK
1,288,72,342,82,OPERATING
1,348,72,384,82,BUDGET
1,330,100,366,110,Fiscal
1,372,100,396,110,Year
1,402,100,426,110,2027
1,72,114,114,124,Account
1,234,114,258,124,2026
1,264,114,300,124,Actual
1,318,114,372,124,Requested
1,384,114,432,124,Approved
1,72,128,108,138,POLICE
1,84,142,132,152,Salaries
1,246,142,252,152,$
1,258,142,300,152,"412,300"
1,318,142,324,152,$
1,330,142,372,152,"431,000"
1,378,142,384,152,$
1,390,142,432,152,"428,500"
1,84,156,126,166,Cruiser
1,132,156,198,166,replacement
1,336,156,372,166,"58,000"
1,396,156,432,166,"54,000"
1,84,170,132,180,Training
1,138,170,156,180,and
1,162,170,240,180,certification
1,264,170,300,180,"12,450"
1,336,170,372,180,"14,000"
1,84,184,114,194,Total
1,120,184,156,194,Police
1,258,184,300,194,"424,750"
1,330,184,372,194,"503,000"
1,390,184,432,194,"482,500"
1,72,198,114,208,HIGHWAY
1,84,212,108,222,Snow
1,114,212,132,222,and
1,138,212,156,222,ice
1,162,212,204,222,removal
1,210,212,222,222,on
1,96,226,120,236,town
1,126,226,156,236,roads
1,264,226,300,236,"96,200"
1,330,226,372,236,"110,000"
1,390,226,432,236,"105,000"
1,84,240,120,250,Paving
1,126,240,156,250,under
1,162,240,204,250,warrant
1,210,240,252,250,article
1,258,240,270,250,12
1,336,240,372,250,"40,000"
1,396,240,432,250,"40,000"
1,84,254,114,264,State
1,120,254,198,264,reimbursement
1,258,254,306,264,"(18,000)"
1,330,254,378,264,"(20,000)"
1,390,254,438,264,"(20,000)"
1,84,268,114,278,Total
1,120,268,162,278,Highway
1,264,268,300,278,"78,200"
1,330,268,372,278,"130,000"
1,390,268,432,278,"152,000"
1,72,282,102,292,Total
1,108,282,162,292,Operating
1,168,282,204,292,Budget
1,246,282,252,292,$
1,258,282,300,292,"502,950"
1,318,282,324,292,$
1,330,282,372,292,"633,000"
1,378,282,384,292,$
1,390,282,432,292,"634,500"
