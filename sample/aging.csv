product,celsius,rate
strawberries,0,1
strawberries,5,1.8
strawberries,10,3.2
strawberries,15,5.6
strawberries,20,9.5
strawberries,30,20
lettuce,0,1
lettuce,5,1.5
lettuce,10,2.3
lettuce,20,5
lettuce,25,7.5
