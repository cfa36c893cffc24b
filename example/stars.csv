name,ra,dec,required
S1,03:32:18.695,-27:46:00.00,yes
S2,03:32:42.435,-27:49:10.00,yes
S3,03:32:27.739,-27:51:10.00,yes
S4,03:32:34.522,-27:44:50.00,no
S5,03:32:15.681,-27:48:40.00,no
