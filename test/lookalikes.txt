open ann a Crash 64627
open bob b Hang 28940
open cat c Stall 31077705214
