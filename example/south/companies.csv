id,name,domain,tax_number
1,Cedar,cedar.example,
7,"Acme, Inc.",acme.example,GB100
