# twochoice
A load balancer that draws two of your endpoints at random and picks the less loaded one.
