division,account,currency,budget,actual
North America,4000,USD,5200000,5609682.53
North America,4100,USD,2900000,2829723.98
North America,4200,USD,1500000,1467908.77
North America,4900,USD,310000,318141.50
North America,5000,USD,2650000,2934777.54
North America,5100,USD,1180000,1185151.88
North America,5200,USD,330000,454684.95
North America,5300,USD,190000,187832.47
North America,6000,USD,1900000,1939367.47
North America,6100,USD,620000,514754.75
North America,6200,USD,900000,892939.15
North America,6300,USD,260000,260000.00
North America,6400,USD,140000,142419.31
North America,7000,USD,35000,35488.47
North America,7100,USD,90000,90886.33
North America,8000,USD,230000,261742.23
Europe,4000,EUR,3600000,3189671.48
Europe,4100,EUR,2100000,2155737.34
Europe,4200,EUR,1150000,1234840.20
Europe,4900,EUR,220000,225555.22
Europe,5000,EUR,1850000,1715278.44
Europe,5100,EUR,900000,902595.59
Europe,5200,EUR,240000,241850.48
Europe,5300,EUR,130000,127747.53
Europe,6000,EUR,1450000,1404634.59
Europe,6100,EUR,410000,400895.64
Europe,6200,EUR,380000,376388.75
Europe,6300,EUR,230000,230000.00
Europe,6400,EUR,110000,109975.28
Europe,6900,EUR,0,239756.46
Europe,7000,EUR,15000,14727.69
Europe,7100,EUR,60000,60408.84
Europe,8000,EUR,210000,120197.55
Japan,4000,JPY,390000000,414004682
Japan,4100,JPY,230000000,247968078
Japan,4200,JPY,90000000,88033280
Japan,4900,JPY,17000000,17299661
Japan,5000,JPY,190000000,203986485
Japan,5100,JPY,82000000,80747426
Japan,5200,JPY,26000000,25427003
Japan,5300,JPY,12000000,12327691
Japan,6000,JPY,150000000,152349533
Japan,6100,JPY,38000000,37071132
Japan,6300,JPY,31000000,31000000
Japan,6400,JPY,9000000,9275192
Japan,7000,JPY,500000,534251
Japan,7100,JPY,3000000,3052818
Japan,8000,JPY,47000000,54475313
Brazil,4000,BRL,4900000,4349709.15
Brazil,4100,BRL,2600000,2589943.20
Brazil,4200,BRL,700000,694862.85
Brazil,4900,BRL,330000,322298.72
Brazil,5000,BRL,3100000,2979890.18
Brazil,5100,BRL,1050000,1040194.48
Brazil,5200,BRL,520000,639939.16
Brazil,5300,BRL,160000,157477.14
Brazil,6000,BRL,1750000,1711304.73
Brazil,6100,BRL,420000,424854.42
Brazil,6300,BRL,300000,300000.00
Brazil,6400,BRL,150000,146579.90
Brazil,7000,BRL,40000,39946.04
Brazil,7100,BRL,260000,330023.39
Brazil,8000,BRL,50000,0.00
