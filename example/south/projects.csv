id,company_id,name,budget
3,7,Website,6500
4,1,Audit,1200
