tank,neighborhood,shape,height_cm,diameter_cm,top_diameter_cm,length_cm,width_cm,outlet_cm,depot_minutes
H1,Hillside,upright,200,250,,,,5,25
H2,Hillside,lying,,160,,400,,5,30
M1,Market,box,150,,,300,220,5,10
M2,Market,upright,200,250,,,,5,12
R1,Riverbank,upright,200,250,,,,5,15
S1,School,tapered,180,200,230,,,5,15
