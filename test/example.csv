species_id,original_genus,epithet,author,date,current_genus
lion,Leo,africanus,Brehm,1829,Panthera
lion,Felis,leo,Linnaeus,1758,Panthera
,Felis,margarita,Loche,1858,Felis
moth-1,Exemplum,vagum,Adler,1850,Exemplum
moth-1,Exemplum,exactum,Brandt,1850-03-21,Exemplum
moth-1,Fictum,serum,Castro,1861..1863,Exemplum
