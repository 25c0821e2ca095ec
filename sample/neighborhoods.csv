name,latitude,longitude,need,car_percent
Birch Crossing,40.6270,-83.1767,112,84
Birch Grove,40.5630,-83.1039,132,94
Birch Heights,40.5703,-83.2148,181,96
Birch Hollow,40.6196,-83.0835,195,92
Birch Landing,40.6035,-83.1667,365,48
Birch Park,40.5029,-83.0652,39,95
Canal Crossing,40.6110,-83.1491,302,53
Canal Flats,40.6345,-82.9554,225,86
Canal Grove,40.6528,-82.9626,201,68
Canal Heights,40.5113,-83.2443,18,90
Canal Hill,40.5782,-83.0185,200,85
Canal Hollow,40.5256,-82.9165,63,91
Canal Landing,40.6873,-83.0267,61,99
Canal Park,40.5869,-83.1772,259,60
Cedar Crossing,40.6172,-83.2184,146,88
Cedar Flats,40.5023,-83.0336,55,97
Cedar Grove,40.6263,-83.2044,188,95
Cedar Heights,40.5293,-83.2806,66,94
Cedar Hollow,40.5607,-83.2972,44,92
Cedar Landing,40.5202,-83.1377,153,79
Cedar Park,40.5772,-83.1425,302,71
Clover Crossing,40.5597,-82.9155,48,92
Clover Flats,40.5538,-83.1470,98,80
Clover Grove,40.5922,-82.9545,65,100
Clover Heights,40.6208,-83.0238,17,93
Clover Hill,40.6818,-82.9429,18,99
Clover Hollow,40.5032,-83.1693,68,95
Clover Landing,40.5596,-83.2056,199,87
Clover Park,40.5280,-82.9923,231,72
Elm Crossing,40.5272,-83.1665,209,91
Elm Heights,40.6467,-82.9769,243,71
Elm Hill,40.6618,-83.0876,206,90
Elm Landing,40.5036,-83.2764,64,97
Elm Park,40.5999,-83.1545,398,54
Fox Crossing,40.5856,-83.1046,346,50
Fox Grove,40.5899,-83.2685,126,92
Fox Heights,40.5309,-83.2227,24,100
Fox Hill,40.5984,-83.1292,354,59
Fox Hollow,40.5930,-83.2065,173,49
Fox Landing,40.6016,-83.1857,294,63
Fox Park,40.5079,-82.9450,56,97
Hazel Crossing,40.6819,-83.0685,46,97
Hazel Flats,40.5877,-83.1399,236,61
Hazel Grove,40.6437,-82.9225,179,66
Hazel Heights,40.6369,-83.1120,90,92
Hazel Hill,40.6781,-83.2569,59,93
Hazel Hollow,40.6887,-83.1543,139,81
Hazel Landing,40.6733,-83.2933,39,94
Hazel Park,40.6670,-83.1238,95,87
Iron Crossing,40.6421,-82.9641,195,77
Iron Flats,40.6260,-83.1204,126,87
Iron Grove,40.6035,-83.1111,219,84
Iron Heights,40.6172,-83.1677,206,61
Iron Hill,40.6365,-83.2653,188,79
Iron Hollow,40.6499,-83.1926,46,92
Iron Park,40.5465,-83.0056,220,63
Maple Crossing,40.6528,-83.0074,209,64
Maple Flats,40.6339,-83.1383,385,55
Maple Grove,40.6966,-83.1922,57,92
Maple Heights,40.6315,-82.9855,152,83
Maple Hill,40.6168,-83.1948,414,50
Maple Hollow,40.6854,-82.8996,36,91
Maple Landing,40.5936,-83.0066,93,75
Maple Park,40.6171,-83.2353,129,86
Mill Flats,40.5220,-83.1913,101,83
Mill Grove,40.5509,-83.2499,55,94
Mill Hollow,40.5681,-82.9615,26,94
Mill Landing,40.6275,-83.1588,85,91
Oak Flats,40.5944,-83.0644,86,77
Oak Grove,40.6571,-83.2349,29,89
Oak Heights,40.5476,-83.1327,86,91
Oak Hill,40.5861,-83.1607,360,70
Oak Park,40.6026,-83.2140,405,75
Pine Crossing,40.5824,-82.9254,54,100
Pine Flats,40.6578,-82.9833,97,83
Pine Grove,40.6989,-83.2836,17,97
Pine Hill,40.5810,-83.1896,160,75
Pine Landing,40.5965,-83.1412,173,78
Pine Park,40.5561,-82.9898,214,67
Quarry Crossing,40.6972,-83.1039,50,100
Quarry Flats,40.6067,-82.9169,57,89
Quarry Grove,40.6478,-83.0309,105,82
Quarry Hill,40.6239,-82.9685,140,83
Quarry Hollow,40.5155,-83.1041,67,96
Quarry Landing,40.5817,-83.0883,126,77
Quarry Park,40.5349,-83.0798,41,93
River Crossing,40.6553,-83.1568,69,90
River Flats,40.5531,-83.0182,97,80
River Grove,40.5698,-83.1551,199,88
River Heights,40.6818,-83.2258,215,91
River Hollow,40.5314,-83.1828,159,85
River Park,40.6926,-82.9734,23,88
Stone Crossing,40.6080,-82.9860,166,83
Stone Flats,40.5267,-82.9649,109,73
Stone Grove,40.6166,-82.9927,244,67
Stone Heights,40.5682,-83.1864,114,96
Stone Hill,40.5451,-82.9735,157,85
Stone Hollow,40.5372,-82.9922,215,76
Stone Landing,40.6405,-82.9891,211,80
Stone Park,40.5917,-83.2237,64,89
Willow Flats,40.6396,-83.0660,101,96
Willow Grove,40.5423,-83.0498,41,95
Willow Heights,40.6119,-83.1768,224,77
Willow Hill,40.6065,-83.2522,203,76
Willow Hollow,40.6123,-83.2849,63,98
Willow Landing,40.5673,-83.0491,46,97
