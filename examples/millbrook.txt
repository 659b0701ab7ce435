                  TOWN OF MILLBROOK OPERATING BUDGET

                                           Fiscal Year 2027
Account                    2026 Actual   Requested  Approved
POLICE
  Salaries                   $ 412,300   $ 431,000 $ 428,500
  Cruiser replacement                       58,000    54,000
  Training and certification    12,450      14,000
  Total Police                 424,750     503,000   482,500
HIGHWAY
  Snow and ice removal on
    town roads                  96,200     110,000   105,000
  Paving under warrant article 12           40,000    40,000
  State reimbursement          (18,000)    (20,000)  (20,000)
  Total Highway                 78,200     130,000   152,000
Total Operating Budget       $ 502,950   $ 633,000 $ 634,500
