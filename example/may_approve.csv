person,purchase,removal_cost
di,benches,10
di,mower,10
ed,gravel,4
