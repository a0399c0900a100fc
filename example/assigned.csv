person,role,removal_cost
ann,parks_buyer,8
bo,roads_buyer,8
cy,parks_buyer,6
mayor,roads_buyer,protected
gus,parks_buyer,8
