{"type":"FeatureCollection","features":[
{"type":"Feature","properties":{"name":"Africa"},"geometry":{"type":"Polygon","coordinates":[[[-5.9,35.8],[-2,35.1],[3,36.8],[10,37.3],[11,35.2],[10.2,34],[15,32.3],[19,30.3],[20,32.2],[22,32.9],[29,30.9],[32.3,31.2],[32.6,29.8],[35.6,23.9],[37.3,21],[38.5,18],[43.2,12.4],[43.3,11.5],[44.6,10.4],[51.2,11.9],[50.8,9.3],[47.7,4.3],[41.6,-1.7],[38.8,-6.2],[40.5,-10.6],[40.7,-14.8],[34.8,-19.9],[35.5,-24],[32.7,-25.8],[32.4,-28.6],[27.5,-33.2],[20,-34.8],[18.3,-34],[15.2,-27],[14.4,-22.2],[11.8,-17.8],[13.7,-11],[12,-5],[8.8,-0.9],[9.7,3.6],[6,4.3],[4.4,6.3],[-2,4.7],[-7.6,4.4],[-13,8],[-16.7,12.3],[-17.4,14.7],[-16.1,18],[-17,21],[-14.5,26.2],[-9.8,29.8],[-9.2,32.5],[-5.9,35.8]]]}},
{"type":"Feature","properties":{"name":"Eurasia"},"geometry":{"type":"Polygon","coordinates":[[[-5.6,36],[-9,37],[-9.5,38.8],[-9.2,43.1],[-1.8,43.4],[-1.2,46],[-4.7,48.4],[-1.5,48.7],[-1.8,49.7],[0.2,49.5],[1.7,50.9],[4.8,53],[8.7,53.8],[8.2,56.7],[10.5,57.6],[10,54.6],[14,53.9],[18.5,54.8],[21,55.2],[21.6,57.4],[24.3,57.2],[23.5,59.2],[30.2,59.9],[22.9,59.9],[21.2,61],[21.4,63],[25.3,65],[22.3,65.8],[17.5,62.5],[17.2,60.8],[18.9,59.8],[16.7,58.3],[16,56.2],[13,55.4],[10.7,59.4],[7.4,58],[5.4,59],[5,62],[10.5,64.6],[15,68.2],[19,70],[26,71],[31,70],[41,67.3],[38.5,66.1],[33,66.7],[37,63.9],[44,66.2],[44,68.4],[47,66.9],[54,68.6],[60.5,69.7],[68,68.4],[66.8,70.8],[70,73],[73,72.5],[73,69],[76,72],[81,73.5],[88,75.2],[104,77.7],[113.5,76],[110,74],[127,73.5],[131,70.9],[140,72.6],[152,70.9],[161,69.5],[170,70],[180,69],[-175,67.2],[-169.7,66.1],[-173,64.3],[-179,65.8],[177.5,64.6],[179.3,62.4],[170,60],[163.5,59.9],[162.5,56],[156.7,51],[155.6,55.5],[163.5,62.4],[157,61.6],[154.5,59.2],[143,59.3],[135.2,54.8],[141.3,53.2],[140.2,48.5],[135,43.4],[131,42.8],[127.5,39.6],[129.4,36.8],[129.1,35.1],[126.4,34.4],[126.6,37.5],[124.5,39.9],[121.2,38.8],[121.7,40.9],[117.7,38.9],[119.2,37.2],[122.6,37.3],[119.3,35],[121.9,31.5],[121.7,28.5],[116.5,23],[110.3,20.4],[108,21.6],[105.7,19],[109,15.2],[109.2,11.7],[105,8.6],[100.9,13.4],[99.2,10],[103.4,4.9],[104.2,1.3],[101.3,2.8],[98.3,8],[97.6,16.5],[94.3,16],[91.6,22.7],[87,21.3],[80.2,15.6],[79.9,10.4],[77.5,8],[73.4,16],[72.7,21.2],[70.4,20.9],[66.5,25.4],[57.4,25.7],[56.5,27.1],[51.5,27.9],[50,30.2],[48,30],[50.8,24.8],[54,24.1],[56.4,26.3],[56.8,24.2],[59.8,22.4],[57.7,19],[52.2,15.7],[43.5,12.7],[42.6,16.8],[39.1,21.3],[34.7,28.1],[32.6,29.8],[32.3,31.2],[34.4,31.5],[36,36.7],[30.5,36.4],[27.4,36.8],[26.2,39.8],[23,40.5],[24,38],[22.6,36.5],[19.4,40.3],[19.4,41.9],[13.2,45.7],[12.3,44.8],[14.5,42.3],[18.5,40.1],[16.8,40.4],[16,37.9],[15.6,40],[10.5,43],[8.8,44.4],[6.5,43.1],[3.2,43.2],[3.1,41.9],[-0.3,39.4],[0.1,38.7],[-2.1,36.7],[-5.6,36]],[[28,42],[29,41.2],[35,42],[38.5,40.9],[41.6,41.7],[36.7,45.2],[33.8,44.4],[31,46.6],[28,42]],[[47,44.8],[49.6,40.5],[49,37.7],[53.9,36.9],[52.8,41],[50.5,44.5],[53,46.5],[50,46.6],[47,44.8]]]}},
{"type":"Feature","properties":{"name":"The Americas"},"geometry":{"type":"Polygon","coordinates":[[[-168,65.6],[-161.5,66.3],[-166.5,68.4],[-156.5,71.3],[-141,69.6],[-136,68.9],[-128,70.3],[-115,67.9],[-98,67.9],[-94.5,71.9],[-88,68],[-82,69.4],[-82,66.8],[-87,65.5],[-94.3,61],[-94,58.8],[-82.3,55.1],[-79.8,51.2],[-79.3,54.6],[-76.6,57],[-78,62.3],[-73.5,62.3],[-68,58.4],[-64.6,60.3],[-61.5,56.5],[-55.8,52.2],[-60,50.2],[-66.5,50.2],[-70,47.4],[-64.5,49],[-64.6,46.2],[-60,46],[-65.6,43.5],[-66.5,45.1],[-70.6,43.1],[-70,41.7],[-74,40.6],[-76,37.2],[-75.6,35.3],[-81.4,31.2],[-80.1,26.5],[-80.8,25.1],[-82.8,28],[-84,30.1],[-89.3,30.2],[-89.3,29.1],[-94,29.6],[-97.3,27.6],[-97.7,22],[-94.7,18.2],[-91,18.9],[-90.3,21],[-86.9,21.4],[-88.6,15.9],[-83.3,15.1],[-83.7,11],[-81.4,8.8],[-79.3,9.6],[-76.8,8.3],[-75,11],[-71.6,12.4],[-68,10.6],[-62,10.7],[-57,6],[-51.5,4.3],[-50,0],[-44,-2.5],[-40,-2.9],[-35.3,-5.3],[-35,-9],[-38.8,-13],[-39.3,-18],[-42,-22.9],[-48.4,-25.5],[-48.8,-28.5],[-54,-34.6],[-58.3,-34.3],[-56.8,-36.8],[-58.5,-38.5],[-62.2,-38.9],[-62.5,-41],[-65,-41],[-65.3,-44.7],[-67.5,-46],[-65.8,-47.8],[-69,-51],[-65.3,-54.8],[-70,-55.2],[-74.7,-52.5],[-75.5,-46.8],[-73,-43],[-73.5,-37.3],[-71.5,-32.5],[-70.3,-18.4],[-76,-14.2],[-81.2,-5.5],[-80,-2.7],[-80.8,-1],[-77.2,3.8],[-78.3,8.4],[-79.5,8.9],[-80.6,7.2],[-85.7,10],[-87.5,13],[-94.4,16.2],[-96.5,15.7],[-105.4,19.6],[-105.6,22.5],[-112.2,29],[-114.7,31.7],[-113,28.6],[-109.5,23.1],[-112.2,24.8],[-114.8,27.8],[-117.2,32.8],[-120.6,34.6],[-124.3,40.3],[-124.6,48.3],[-123,49],[-127.8,51],[-134.5,58.2],[-147,60.9],[-151.7,59.2],[-163.5,54.8],[-157.5,58.7],[-162,58.7],[-166,61.6],[-161,64.4],[-168,65.6]]]}},
{"type":"Feature","properties":{"name":"Antarctica"},"geometry":{"type":"Polygon","coordinates":[[[180,-78],[-158,-78],[-148,-76],[-135,-74.5],[-115,-74.3],[-102,-75],[-101,-72],[-78,-73],[-68,-72.5],[-67.5,-67.5],[-57.5,-63.3],[-62,-66.5],[-61,-74],[-60,-75.5],[-45,-78],[-35,-77.8],[-20,-73.5],[-10,-71],[10,-70],[30,-69.8],[39,-69.7],[54,-65.9],[69,-67.8],[72,-70],[82,-67],[100,-65.8],[113,-66],[135,-66.1],[155,-69],[170.5,-71.5],[163,-75.5],[166,-78],[180,-78]]]}},
{"type":"Feature","properties":{"name":"Australia"},"geometry":{"type":"Polygon","coordinates":[[[114,-21.9],[121,-19.6],[123,-16.5],[126.5,-13.8],[129.5,-15],[131,-12.2],[136.8,-12.1],[135.5,-14.9],[140.6,-17.6],[142.4,-10.7],[145.4,-15],[146.3,-19],[150.8,-22.6],[153.6,-28.5],[150,-37.5],[146.4,-39],[140.6,-38],[138,-35.6],[137.8,-32.8],[135.7,-34.8],[131.2,-31.5],[126,-32.2],[123.5,-34],[118,-35.1],[115,-34.2],[115.7,-31.7],[113.4,-26],[114,-21.9]]]}},
{"type":"Feature","properties":{"name":"Greenland"},"geometry":{"type":"Polygon","coordinates":[[[-73,78.2],[-61,81.9],[-35,83.6],[-12,81.4],[-20,78.5],[-19,74.5],[-22,70.2],[-32,68.2],[-40,65],[-43.5,59.9],[-48.5,61],[-53.7,66.5],[-51,69.5],[-55.5,71.7],[-58.5,75.5],[-68.5,76.1],[-73,78.2]]]}},
{"type":"Feature","properties":{"name":"Baffin Island"},"geometry":{"type":"Polygon","coordinates":[[[-89,71],[-86,73.7],[-77,72.9],[-67.5,70],[-61.5,66.7],[-64,65],[-67.5,66.3],[-65,62],[-72,63.7],[-78,64.4],[-73,67],[-78,70],[-89,71]]]}},
{"type":"Feature","properties":{"name":"Ellesmere Island"},"geometry":{"type":"Polygon","coordinates":[[[-92,81.5],[-77,83],[-62,82.4],[-75,79],[-80,76.2],[-89,76.5],[-86,79.5],[-92,81.5]]]}},
{"type":"Feature","properties":{"name":"Victoria Island"},"geometry":{"type":"Polygon","coordinates":[[[-119,71.6],[-114,73.2],[-105,73],[-101,69.8],[-113,68.5],[-119,71.6]]]}},
{"type":"Feature","properties":{"name":"Iceland"},"geometry":{"type":"Polygon","coordinates":[[[-24,65.6],[-22.8,66.4],[-20.5,65.7],[-16,66.5],[-13.6,65.1],[-18.7,63.4],[-22.6,63.9],[-24,65.6]]]}},
{"type":"Feature","properties":{"name":"Great Britain"},"geometry":{"type":"Polygon","coordinates":[[[-5.6,50.1],[1.3,51.1],[1.7,52.7],[0.2,53],[-2,55.8],[-3,56.1],[-1.8,57.6],[-4,57.6],[-3.1,58.6],[-5,58.6],[-6,56.6],[-4.9,54.8],[-3.2,54.8],[-3,53.4],[-4.6,53.2],[-4.1,52.5],[-5.2,51.8],[-3,51.4],[-5.6,50.1]]]}},
{"type":"Feature","properties":{"name":"Ireland"},"geometry":{"type":"Polygon","coordinates":[[[-10,51.6],[-6.4,52.2],[-5.5,54.5],[-7.4,55.3],[-10,54.2],[-9.1,53],[-10,51.6]]]}},
{"type":"Feature","properties":{"name":"Cuba"},"geometry":{"type":"Polygon","coordinates":[[[-84.9,21.9],[-82,23.2],[-78,22.2],[-74.2,20.2],[-77.7,19.9],[-78.7,21.5],[-82,22.5],[-84.9,21.9]]]}},
{"type":"Feature","properties":{"name":"Madagascar"},"geometry":{"type":"Polygon","coordinates":[[[49.3,-12],[50.4,-15.6],[47.1,-24.9],[45.2,-25.6],[43.3,-22.2],[44.4,-20],[44.2,-16.5],[47,-15.2],[49.3,-12]]]}},
{"type":"Feature","properties":{"name":"Sri Lanka"},"geometry":{"type":"Polygon","coordinates":[[[80.1,9.8],[81.8,7.4],[80.6,5.9],[79.8,7.5],[80.1,9.8]]]}},
{"type":"Feature","properties":{"name":"Sumatra"},"geometry":{"type":"Polygon","coordinates":[[[95.3,5.5],[97.7,5],[103.7,0],[106,-3.1],[105.7,-5.8],[102,-3.8],[98.7,1.7],[95.3,5.5]]]}},
{"type":"Feature","properties":{"name":"Java"},"geometry":{"type":"Polygon","coordinates":[[[105.4,-6.8],[106.3,-5.9],[112.6,-6.9],[114.5,-8.7],[108,-7.8],[105.4,-6.8]]]}},
{"type":"Feature","properties":{"name":"Borneo"},"geometry":{"type":"Polygon","coordinates":[[[109,1.3],[113,3.1],[117,7],[119.2,5.3],[117.4,3.3],[118.9,0.9],[116,-4],[110.2,-2.9],[109,1.3]]]}},
{"type":"Feature","properties":{"name":"New Guinea"},"geometry":{"type":"Polygon","coordinates":[[[131,-1.3],[134,-0.8],[135.2,-3.3],[138,-1.6],[144.6,-3.9],[147.8,-6.3],[150.7,-10.5],[147.5,-10],[144.3,-7.6],[142.6,-9.3],[138,-8.3],[138,-5.4],[133,-4],[131,-1.3]]]}},
{"type":"Feature","properties":{"name":"Luzon"},"geometry":{"type":"Polygon","coordinates":[[[120.7,18.5],[122.3,18.3],[121.7,14.5],[124,12.8],[120.6,13.9],[119.9,16.2],[120.7,18.5]]]}},
{"type":"Feature","properties":{"name":"Tasmania"},"geometry":{"type":"Polygon","coordinates":[[[144.7,-40.7],[148.3,-40.9],[147.9,-43.2],[146,-43.5],[144.7,-40.7]]]}},
{"type":"Feature","properties":{"name":"Japan"},"geometry":{"type":"MultiPolygon","coordinates":[[[[130.2,31.3],[131.7,31.8],[132,33.8],[135.8,33.5],[140.3,35.1],[142,39.6],[141.2,41.4],[140,40.7],[139,38],[136.8,37.1],[135.6,35.6],[132.7,35.4],[129.6,33.3],[130.2,31.3]]],[[[140,41.6],[143.2,42],[145.6,43.3],[141.8,45.5],[141.3,43.3],[140,41.6]]]]}},
{"type":"Feature","properties":{"name":"New Zealand"},"geometry":{"type":"MultiPolygon","coordinates":[[[[172.7,-34.5],[176,-37.6],[178.5,-37.7],[175.3,-41.6],[174.9,-39.9],[173.8,-39.4],[174.7,-37.4],[172.7,-34.5]]],[[[172.7,-40.5],[174.2,-41.7],[171.3,-44.3],[169.5,-46.6],[166.5,-46],[170.8,-42.8],[172.7,-40.5]]]]}},
{"type":"Feature","properties":{"name":"Fiji"},"geometry":{"type":"MultiPolygon","coordinates":[[[[177.3,-17.9],[177.7,-17.4],[178.4,-17.4],[178.7,-18.1],[177.9,-18.3],[177.3,-17.9]]],[[[178.5,-16.7],[-179.9,-16.1],[-179.9,-16.8],[178.8,-17],[178.5,-16.7]]]]}}
]}
