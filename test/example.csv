species_id,original_genus,epithet,author,date,current_genus,ruling,ruling_source
lion,Leo,africanus,Brehm,1829,Panthera,,
lion,Felis,leo,Linnaeus,1758,Panthera,,
,Felis,margarita,Loche,1858,Felis,,
moth-1,Exemplum,vagum,Adler,1850,Exemplum,,
moth-1,Exemplum,exactum,Brandt,1850-03-21,Exemplum,,
moth-1,Fictum,serum,Castro,1861..1863,Exemplum,,
,Exemplum,album,Adler,1801,Exemplum,,
moth-2,Fictum,album,Dubois,1820,Exemplum,,
moth-2,Fictum,niveum,Eriksen,1844,Exemplum,,
moth-3,Exemplum,album,Faure,1833,Fictum,,
moth-4,Fictum,dubium,Gray,1870,Fictum,,
moth-5,Fictum,dubium,Horvath,1870-06,Fictum,,
moth-6,Exemplum,oblitum,Ito,1790,Exemplum,,
moth-6,Exemplum,notum,Jansen,1815,Exemplum,protected,Opinion 1
moth-6,Exemplum,tutum,Kovacs,1830,Exemplum,protected,
moth-7,Fictum,notum,Lund,1799,Exemplum,,
moth-7,Exemplum,vetitum,Moreau,1805,Exemplum,suppressed,Opinion 2
moth-7,Exemplum,tertium,Novak,1810,Exemplum,,
