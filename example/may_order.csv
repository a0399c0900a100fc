role,purchase
parks_buyer,benches
parks_buyer,mower
roads_buyer,gravel
