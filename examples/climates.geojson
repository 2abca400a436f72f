{"type":"FeatureCollection","features":[
{"type":"Feature","properties":{"name":"Sahara","climate":"Desert"},"geometry":{"type":"Polygon","coordinates":[[[-15,17],[0,16],[15,15],[35,15],[35,22],[31,30],[19,29],[9,32],[-2,31],[-11,27],[-15,22],[-15,17]]]}},
{"type":"Feature","properties":{"name":"Sudanian savanna","climate":"Savanna"},"geometry":{"type":"Polygon","coordinates":[[[-14,12],[-8,8],[3,7],[12,6],[32,5],[34,12],[15,12],[0,13],[-14,14],[-14,12]]]}},
{"type":"Feature","properties":{"name":"Miombo","climate":"Savanna"},"geometry":{"type":"Polygon","coordinates":[[[15,-7],[29,-6],[37,-5],[39,-14],[33,-19],[15,-16],[15,-7]]]}},
{"type":"Feature","properties":{"name":"Congo Basin","climate":"Rainforest"},"geometry":{"type":"Polygon","coordinates":[[[10.5,3],[11,-2],[18,-3.5],[28,-4],[29,2.5],[20,4],[10.5,3]]]}}
]}
