name,latitude,longitude,climate,millions
Cairo,30.04,31.24,Desert,22
Khartoum,15.5,32.56,Desert,6
Timbuktu,16.77,-3.01,Desert,0.03
Lagos,6.52,3.38,Savanna,15
Bamako,12.64,-8,Savanna,2.9
Dar es Salaam,-6.79,39.21,Savanna,7
Kisangani,0.52,25.19,Rainforest,1.4
Algiers,36.75,3.06,Mediterranean,2.9
Cape Town,-33.92,18.42,Mediterranean,4.8
