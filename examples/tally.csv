name,given,taken
Ann,12,4
Bob,6,6
Cy,0,8
Di,2,2
