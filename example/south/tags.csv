id,project_id,label,color
1,3,urgent,orange
2,3,design,blue
