id,name,domain,tax_number
1,Acme,acme.example,
2,Birch,birch.example,GB200
