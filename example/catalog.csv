sku,name,category,price,floor
PHONE-5G,Budget 5G phone,Electronics/Phones,14999,11800
EARBUDS,Wireless earbuds,Electronics/Audio,1999,1500
LAPTOP-14,14-inch laptop,Electronics/Laptops,52990,50000
KURTA,Cotton kurta,Fashion/Ethnic,1299,750
