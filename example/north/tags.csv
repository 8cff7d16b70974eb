id,project_id,label,color
100,10,urgent,red
101,11,urgent,red
