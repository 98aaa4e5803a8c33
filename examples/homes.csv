id,latitude,longitude,price,bedrooms
101,47.6101,-122.3421,525000,1
102,47.6101,-122.3421,810000,2
103,47.6112,-122.3405,1250000,3
104,47.6687,-122.3847,935000,3
105,47.6702,-122.3820,689000,2
106,47.5612,-122.3870,760000,2
107,47.6163,-122.2011,2400000,5
108,47.5480,-122.2750,615000,3
109,45.5231,-122.6765,540000,3
