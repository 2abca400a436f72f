{"type":"FeatureCollection","features":[
{"type":"Feature","properties":{"name":"Tokyo to San Francisco"},"geometry":{"type":"LineString","coordinates":[[139.7,35.7],[-122.4,37.8]]}},
{"type":"Feature","properties":{"name":"Sydney to Santiago"},"geometry":{"type":"LineString","coordinates":[[151.2,-33.9],[-70.7,-33.4]]}},
{"type":"Feature","properties":{"name":"London to New York"},"geometry":{"type":"LineString","coordinates":[[-0.1,51.5],[-74,40.7]]}},
{"type":"Feature","properties":{"name":"New York to Hong Kong"},"geometry":{"type":"LineString","coordinates":[[-74,40.7],[114.2,22.3]]}},
{"type":"Feature","properties":{"name":"Sydney to Honolulu"},"geometry":{"type":"LineString","coordinates":[[151.2,-33.9],[-157.9,21.3]]}},
{"type":"Feature","properties":{"name":"Honolulu to San Francisco"},"geometry":{"type":"LineString","coordinates":[[-157.9,21.3],[-122.4,37.8]]}},
{"type":"Feature","properties":{"name":"London to Cape Town"},"geometry":{"type":"LineString","coordinates":[[-0.1,51.5],[18.4,-33.9]]}},
{"type":"Feature","properties":{"name":"São Paulo to Cape Town"},"geometry":{"type":"LineString","coordinates":[[-46.6,-23.5],[18.4,-33.9]]}},
{"type":"Feature","properties":{"name":"Tokyo"},"geometry":{"type":"Point","coordinates":[139.7,35.7]}},
{"type":"Feature","properties":{"name":"San Francisco"},"geometry":{"type":"Point","coordinates":[-122.4,37.8]}},
{"type":"Feature","properties":{"name":"Sydney"},"geometry":{"type":"Point","coordinates":[151.2,-33.9]}},
{"type":"Feature","properties":{"name":"Santiago"},"geometry":{"type":"Point","coordinates":[-70.7,-33.4]}},
{"type":"Feature","properties":{"name":"London"},"geometry":{"type":"Point","coordinates":[-0.1,51.5]}},
{"type":"Feature","properties":{"name":"New York"},"geometry":{"type":"Point","coordinates":[-74,40.7]}},
{"type":"Feature","properties":{"name":"Hong Kong"},"geometry":{"type":"Point","coordinates":[114.2,22.3]}},
{"type":"Feature","properties":{"name":"Cape Town"},"geometry":{"type":"Point","coordinates":[18.4,-33.9]}},
{"type":"Feature","properties":{"name":"Honolulu"},"geometry":{"type":"Point","coordinates":[-157.9,21.3]}},
{"type":"Feature","properties":{"name":"São Paulo"},"geometry":{"type":"Point","coordinates":[-46.6,-23.5]}}
]}
