from,to,removal_cost
di,ann,2
di,cy,9
di,bo,1
ed,bo,3
ed,mayor,3
cy,flo,5
flo,gus,1
