# Three bytes are clocked out, and the device may stall.
REQ   _‾‾‾‾‾‾‾‾‾‾‾‾‾‾~‾‾‾‾‾‾____
ACK   ___‾‾‾‾‾‾‾‾‾‾‾‾~‾‾‾‾‾‾‾‾__
CLK   _____‾‾___‾‾___~‾‾________
DATA  xx<A5===><3C=><~7E=>xxxxxx

require DATA steady for 2 ticks before CLK rises
require DATA steady for 1 tick after CLK falls
require ACK rises within 2 ticks after REQ rises
require CLK low for 3 ticks before REQ falls
