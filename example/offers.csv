offer,layer,premium,deductible,limit,yearly_cap
Budget,Primary,70000,25000,225000,300000
Standard,Primary,105000,10000,240000,500000
Standard,Excess,42000,250000,750000,750000
Catastrophe,Primary,55000,50000,450000,900000
Catastrophe,First excess,38000,500000,1000000,2000000
Catastrophe,Second excess,22000,1500000,3500000,3500000
