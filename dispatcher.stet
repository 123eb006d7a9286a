// Runs a bank of elevators for a simulator, which keeps the clock, the people and the motion.

pub module
