table,one,other
tags,first:100,second:1
