neighborhood,people,from
Hillside,600,
Market,550,
Market,700,2027-01-06
Riverbank,250,
School,200,
