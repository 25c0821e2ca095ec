name,latitude,longitude,supply
Central Food Hall,40.6027,-83.1616,3000
St. Anne's,40.5892,-83.1806,1500
Union Mission,40.6135,-83.1427,1400
Westside Cupboard,40.6225,-83.2303,1800
North Church,40.6540,-83.1711,1100
Southgate Table,40.5505,-83.1711,700
Easton Share,40.6477,-82.9780,1100
County Depot,40.5326,-83.2718,350
