name,latitude,longitude,supply
Fairgrounds,40.5388,-82.9934,600
Easton Library,40.6360,-82.9981,600
Bus Terminal,40.5910,-83.1474,600
West Mall,40.6450,-83.2481,600
Grange Hall,40.5730,-83.0704,600
North School,40.6854,-83.1237,600
