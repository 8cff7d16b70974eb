id,company_id,name,budget
10,1,Website,5000
11,2,Website,800
