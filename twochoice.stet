// A load balancer that draws two endpoints at random and picks the less loaded one.

pub module
