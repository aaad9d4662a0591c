account,name,parent,kind
net,Net profit,,income
ebit,Operating profit,net,income
gross,Gross profit,ebit,income
revenue,Revenue,gross,income
4000,Instruments,revenue,income
4100,Consumables,revenue,income
4200,Service contracts,revenue,income
4900,Rebates and returns,revenue,expense
cogs,Cost of sales,gross,expense
5000,Materials,cogs,expense
5100,Production labor,cogs,expense
5200,Freight,cogs,expense
5300,Warranty,cogs,expense
opex,Operating expenses,ebit,expense
6000,Salaries,opex,expense
6100,Marketing,opex,expense
6200,Research,opex,expense
6300,Rent,opex,expense
6400,Travel,opex,expense
6900,Restructuring,opex,expense
7000,Interest income,net,income
7100,Interest expense,net,expense
8000,Income tax,net,expense
